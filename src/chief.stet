// Who the chief is. The settings decide that as the server starts, and no route can change it.
import settings
import server/members { Member, Members }
import server/rules
import server/saved_state { Draft, Tx }
import ./state { assistant_role, chief_role, database }

// Makes the account that CHIEF_NAME names the only chief, if it's new or a chief's already.
pub fn appoint() {
  // The handover is one change, so a crash can't leave two chiefs.
  members.add_admin_from_env_with(
    "CHIEF_NAME",
    "CHIEF_PASSWORD",
    database,
    role: chief_role,
    (Draft { tx, .. }, chief) => demote_all_but(edit tx, chief.id),
  )

  // Older data may have several chiefs. Other starts save nothing, so they work on a full disk.
  accounts = database.members()
  named = accounts.by_name(settings.text("CHIEF_NAME") else return) else return
  if named.role >= chief_role and not other_chiefs(accounts, named.id).is_empty() {
    database.change(rules.no_caller(), (_, tx) => demote_all_but(edit tx, named.id))
  }
}

fn demote_all_but(edit tx: Tx, chief_id: Str) {
  for other in other_chiefs(tx.members, chief_id) {
    members.set_role(edit tx, other.id, assistant_role, members.allowed_by_app(), database)
  }
}

fn other_chiefs(accounts: Members, chief_id: Str) -> List<Member> {
  accounts.list().items.filter(member => member.role >= chief_role and member.id != chief_id)
}
