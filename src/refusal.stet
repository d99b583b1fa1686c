// Why a request was refused. Its sender is told the case's name, which PROTOCOL.md explains.
pub type Refusal =
  | malformed
  | too_fast
  | wrong_role
  | stale_session
  | unknown_technician
  | too_many_visits
  | no_visit
  | bad_list
  | no_stand_ins_left
  | not_saved
  | hub_offline
  | bad_packet
  | technician_offline
  | unknown_device
  | no_conversation
  | untranslatable
  | short_message
