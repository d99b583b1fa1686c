// Why a request was refused. Its sender is told the case's name, which PROTOCOL.md explains.
pub type Refusal = | malformed
