// Why a request was refused. Its sender is told the case's name, which PROTOCOL.md explains.
pub type Refusal = malformed | wrong_role | unknown_technician | too_many_visits
