// Who may do what.
import ./topology { Name }

// A key belongs to one of server/api_keys' teams: the monitors', or one router's.
pub const monitors_team = "monitors"

pub fn agent_team(router: Name) -> Text { "router:{router}" }
