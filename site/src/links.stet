// Follows a link to a tree, such as /?tree=inga-1.
import router
import widgets/toasts
import ./current
import ./game
import ./leaving { may_leave_by_link }
import ./rules/tree_name { read_code }

pub fn follow() {
  code = router.query("tree") else return

  // The link is used up, or a reload would come back to it from a later tree.
  router.replace("/")
  linked = read_code(code) else {
    toasts.show("That link doesn't name a tree.", kind: :warning)
    return
  }

  // A morning that's back at dawn carries on too, or its own link would renew its take-back.
  is_unfinished = current.morning.has_ever_hopped() and not current.round.is_noon()
  if linked == current.name and is_unfinished { return }
  if await may_leave_by_link(linked) { game.start(linked) }
}
