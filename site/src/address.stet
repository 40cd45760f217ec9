// A friend's link, which stays in the address until the player plays it or returns to their night.
import router
import ./link

pub live invitation = link.read(router.fragment())
pub live is_link_unreadable = @invitation is none and not router.fragment().is_empty()

pub fn forget_link() {
  if router.fragment().is_empty() { return }

  // A path that begins with two slashes is refused, and then only the # is left behind.
  router.replace(Href.on_this_site(router.url.cut('#').0) else "#")
}
