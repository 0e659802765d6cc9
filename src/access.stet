// Who may do what. A handler's first parameter is one of the callers below.
import server/http
import server/verbs
import ./role

pub type Technician = verbs.HasRole<Text, role.technician_rank>
pub type Manager = verbs.HasRole<Text, role.manager_rank>
pub type Admin = http.Staff<Text>
