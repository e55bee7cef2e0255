// A member's rank in the brigade, which is only ever shown beside their name. What they may do in
// the app depends on their role (src/roles.stet).
pub table Rank | label: Str {
  recruit      | "Recruit"
  firefighter  | "Firefighter"
  senior       | "Senior firefighter"
  lieutenant   | "Lieutenant"
  captain      | "Captain"
}
