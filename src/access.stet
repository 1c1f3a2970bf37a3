// Who may do what. Anyone who is signed in may read the shop's records.
import json { Json }

// The admin has none of these roles, and only manages accounts.
pub type Role = planner | setter | inspector | machine
pub Role is Json

// A name never changes and is never reused, so records can refer to an account by it.
pub data Account { name: Text, role: Role }
