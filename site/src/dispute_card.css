.dispute {
  display: grid;
  grid-template-columns: repeat(auto-fit, minmax(15rem, 1fr));
  overflow: hidden;
  border: 1px solid var(--border);
  border-radius: calc(var(--radius) * 1.5);
  break-inside: avoid;
}
@media screen {
  .dispute:hover { border-color: var(--ember) }
}
.dispute > div { margin: 0; padding: 0.9rem 1rem 1rem }
.claimed { background: var(--ember-wash) }

h3 { margin-bottom: 0.6rem; color: var(--primary-text); font-size: 0.875rem }
.claimed h3 { color: var(--ember) }
.counts { display: block; margin-top: 0.6rem }
p { display: flex; align-items: center; gap: 0.6rem; margin: 0; line-height: 1.3 }

.between {
  margin-block: 0;
  margin-inline-start: calc(0.875rem - 1px);
  padding-block: 0.2rem;
  padding-inline-start: 1.4rem;
  border-inline-start: 2px solid var(--primary-text);
}
.claimed .between { border-inline-start: 2px dashed var(--ember) }
