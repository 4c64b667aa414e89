// These keep one person from filling the server, and a draw from holding it up.
pub const max_exchanges_organized = 50
pub const max_members = 200
pub const max_wishes = 30
pub const max_notes = 50

// Of each kind, to one person.
pub const max_daily_emails = 100
