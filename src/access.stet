// Who may do what. Handlers don't test the caller themselves.
import server/http

pub const manager_role = 2

// Describes the yard.
pub type Manager = http.Staff<Text>
