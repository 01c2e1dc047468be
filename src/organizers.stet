// Who the organizer is. Only the server's settings decide that, as it starts.
import settings
import server/members
import server/rules
import ./state { database, organizer_role }

// Makes the account that ORGANIZER_NAME names, if it's new. If that's an organizer's account, any
// other organizer becomes an ordinary member. This fails if that can't be saved, so that the server
// never runs with an organizer who was to be replaced.
pub fn appoint() {
  members.add_admin_from_env("ORGANIZER_NAME", "ORGANIZER_PASSWORD", database, organizer_role)
  name = settings.text("ORGANIZER_NAME") else return
  database.change(rules.no_caller(), (_, tx) => {
    // The name may be an email address that nobody confirmed. It's the role that counts here.
    named = tx.members.any_by_name(name) else return
    if named.role < organizer_role { return }

    tx.allow_when_full()
    for member in tx.members.list().items {
      if member.role >= organizer_role and member.id != named.id {
        members.set_role(edit tx, member.id, 0, members.allowed_by_app(), database)
      }
    }
  })
}
