// The bars above and below the cell, and the keys that do the same things.
import icons { Drawing, Icon }
import widgets/dialog
import widgets/shortcuts { Command }
import widgets/tabs
import ../lessons { Lesson }
import ./guide
import ./hand { Tool }
import ./session
import ./tags
import ./viewport

pub type Guide = help | census
pub type Order = use(Tool) | pause | speed | start_over | show(Guide)

pub const commands: List<Command<Order>> = [
  Command { id: :use(:swapping), label: "Tap a word to swap it", keys: "s" },
  Command { id: :use(:cutting), label: "Tap between words to cut", keys: "c" },
  Command { id: :use(:looping), label: "Tap a strand to loop or unloop it", keys: "l" },
  Command { id: :pause, label: "Pause", keys: "p" },
  Command { id: :speed, label: "Fast forward", keys: "f" },
  Command { id: :start_over, label: "Start over", keys: "r" },
  Command { id: :show(:census), label: "Count the carriers", keys: "n" },
  Command { id: :show(:help), label: "Explain", keys: "?" },
]

var showing: Guide? = none

pub fn obey(order: Order) {
  match order {
    :use(tool) => hand.choose(tool)
    :pause => session.toggle_pause()
    :speed => session.toggle_speed()
    :start_over => start(session.lesson)
    :show(wanted) => @showing = wanted
  }
}

// A lesson's hint assumes the whole cell in view, and that a tap offers synonyms.
fn start(lesson: Lesson) {
  session.start(lesson)
  hand.choose(:swapping)
  viewport.show_all()
}

pub view TopBar() {
  <header class="top-bar">
    <h1>"Traffic on the Message"</h1>
    <tabs.Tabs
      id="lessons"
      aria-label="Lessons"
      items={Lesson.all}
      selected={session.lesson}
      on.select={start(value)}
    >
      view label(lesson) { {lesson.title} }
    </tabs.Tabs>
    <tabs.Panel id="lessons" class="hint">{lessons.hint(session.lesson)}</tabs.Panel>
  </header>
}

pub view BottomBar() {
  <footer class="bottom-bar">
    <div class="segmented" role="group" aria-label="Tools">
      <OrderButton
        order={:use(:swapping)}
        icon={icons.arrow_left_right}
        caption="Swap"
        aria-pressed={hand.tool == :swapping}
      />
      <OrderButton
        order={:use(:cutting)}
        icon={icons.scissors}
        caption="Cut"
        aria-pressed={hand.tool == :cutting}
      />
      <OrderButton
        order={:use(:looping)}
        icon={icons.circle_dashed}
        caption="Loop"
        aria-pressed={hand.tool == :looping}
      />
    </div>
    <tags.Total/>
    <div class="row">
      <OrderButton
        order={:pause}
        icon={if session.is_paused { icons.play } else { icons.pause }}
        aria-pressed={session.is_paused}
      />
      <OrderButton order={:speed} icon={icons.fast_forward} aria-pressed={session.is_fast}/>
      <OrderButton order={:start_over} icon={icons.rotate_ccw}/>
      <OrderButton order={:show(:census)} icon={icons.clipboard_list}/>
      <OrderButton order={:show(:help)} icon={icons.circle_question_mark}/>
    </div>
  </footer>
}

view OrderButton(order: Order, icon: Drawing, caption: Str? = none, ...button) {
  command = commands.first_where(other => other.id == order) else return
  <button
    class={if caption is none { "ghost icon" } else { "" }}
    aria-label={caption else command.label}
    data-tip={command.label}
    data-tip-keys={command.keys.upper_ascii()}
    on.click={obey(order)}
    ...
  >
    <Icon name={icon}/>{caption else ""}
  </button>
}

pub view Dialogs() {
  match @showing {
    some(:help) => <dialog.Dialog aria-label="What's going on" on.close={@showing = none}>
      <DialogHeading title="What's going on"/>
      <guide.Legend/>
      <shortcuts.Sheet commands={commands}/>
    </dialog.Dialog>
    some(:census) => <dialog.Sheet side={:right} aria-label="Carriers" on.close={@showing = none}>
      <DialogHeading title="Carriers"/>
      <guide.Census/>
    </dialog.Sheet>
    none => return
  }
}

view DialogHeading(title: Str) {
  <header class="row">
    <h2>{title}</h2>
    <button class="ghost icon end" aria-label="Close" on.click={@showing = none}>
      <Icon name={icons.x}/>
    </button>
  </header>
}
