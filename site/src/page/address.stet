// Writes lessons' links, and opens them. A link is this page's address, with the lesson as its
// fragment.
import browser
import router
import widgets/toasts
import ../link
import ../plan { Plan }
import ../setup { Setup }
import ./controls
import ./session

// ## Writing

fn without_lesson() -> Text { router.url.cut('#').0 }

fn with_lesson(own: Plan) -> Text { "{without_lesson()}#{link.write(own)}" }

pub fn link_to(own: Plan) -> Text { window.origin + with_lesson(own) }

// The address bar has a teacher's lesson while that's showing, so that a reload starts it again.
pub fn follow(shown: Setup) {
  wanted = if shown is :written(own) { with_lesson(own) } else { without_lesson() }
  if wanted != router.url and Href.on_this_site(wanted) is some(to) { router.replace(to) }
}

// ## Opening

// This waits for "popstate" and not for a new fragment, so that opening the link that's already
// showing starts it again.
task open_links {
  loop {
    open_link(router.fragment())
    await Window.wait_for(["popstate"])
  }
}

fn open_link(fragment: Str) {
  if link.read(fragment) is some(own) {
    controls.close_dialog()
    controls.start_afresh(:written(own))
  } else if not fragment.is_empty() {
    controls.start_afresh(:built_in(:rare_word))
    toasts.show(
      "That link couldn't be read. It may have been cut short.",
      kind: :warning,
      duration: 20s,
    )
  } else if session.setup is :written(_) {
    controls.start_afresh(:built_in(:rare_word))
  }
}
