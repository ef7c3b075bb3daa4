// Who may do what. Handlers don't test the caller themselves.
import server/http
import server/verbs

// A role may do all that a lower one may.
pub const attendant_role = 1
pub const manager_role = 2

pub table Role | rank: Int {
  resident     | 0
  attendant    | attendant_role
  manager      | manager_role
}

// Closes and reopens containers.
pub type Attendant = verbs.HasRole<Text, attendant_role>

// Describes the yard and the catalog, and appoints staff.
pub type Manager = http.Staff<Text>
