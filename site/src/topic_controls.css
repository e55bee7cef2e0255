footer { align-items: center }
