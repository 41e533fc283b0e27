// The bars above and below the cell, the dialogs that they open, and the keys that do the same.
import browser
import icons { Drawing, Icon }
import widgets/dialog
import widgets/shortcuts { Command }
import widgets/tabs
import ../lessons { Lesson }
import ../setup { Setup }
import ./guide
import ./hand { Tool }
import ./lesson_form { LessonForm }
import ./session
import ./tags
import ./viewport

pub type Dialog = help | census | lesson_form
pub type Order = use(Tool) | pause | speed | start_over | show(Dialog)

pub const commands: List<Command<Order>> = [
  Command { id: :use(:swapping), label: "Tap a word to swap it", keys: "s" },
  Command { id: :use(:cutting), label: "Tap between words to cut", keys: "c" },
  Command { id: :use(:looping), label: "Tap a strand to loop or unloop it", keys: "l" },
  Command { id: :pause, label: "Pause", keys: "p" },
  Command { id: :speed, label: "Fast forward", keys: "f" },
  Command { id: :start_over, label: "Start over", keys: "r" },
  Command { id: :show(:census), label: "Count the carriers", keys: "n" },
  Command { id: :show(:help), label: "Explain", keys: "?" },
]

var showing: Dialog? = none

pub fn obey(order: Order) {
  match order {
    :use(tool) => hand.choose(tool)
    :pause => session.toggle_pause()
    :speed => session.toggle_speed()
    :start_over => start_afresh(session.setup)
    :show(wanted) => @showing = wanted
  }
}

pub fn close_dialog() { @showing = none }

// Every lesson is started here. Its hint assumes the whole cell in view, and that a tap offers
// synonyms. Undo doesn't come this way, since it returns a student to work that's under way, and so
// leaves the tool and the view as they are.
pub fn start_afresh(chosen: Setup) {
  session.start(chosen)
  hand.choose(:swapping)
  viewport.show_all()
}

pub view TopBar() {
  live fifth: List<Setup> = if session.own_lesson is some(own) { [:written(own)] } else { [] }

  // A phone has no room for five tabs, so their row scrolls.
  task reveal_tab {
    restart on session.setup

    Window.scroll_into_view("shown-lesson")
  }

  <header class="top-bar" on.mount={viewport.make_room_for(element, is_top: true)}>
    <h1>"Traffic on the Message"</h1>
    <button class="small" on.click={obey(:show(:lesson_form))}>"Make a lesson"</button>
    <tabs.Tabs
      id="lessons"
      aria-label="Lessons"
      items={Lesson.all.map(lesson => Setup.built_in(lesson)) + @fifth}
      selected={session.setup}
      on.select={start_afresh(value)}
    >
      view label(listed) {
        <span id={if listed == session.setup { "shown-lesson" }}>
          {listed.title()}
        </span>
      }
    </tabs.Tabs>
    <tabs.Panel id="lessons" class="hint">{session.setup.hint()}</tabs.Panel>
  </header>
}

pub view BottomBar() {
  <footer class="bottom-bar" on.mount={viewport.make_room_for(element, is_top: false)}>
    <div class="segmented" role="group" aria-label="Tools">
      <OrderButton
        order={:use(:swapping)}
        icon={icons.arrow_left_right}
        caption="Swap"
        aria-pressed={hand.tool == :swapping}
      />
      <OrderButton
        order={:use(:cutting)}
        icon={icons.scissors}
        caption="Cut"
        aria-pressed={hand.tool == :cutting}
      />
      <OrderButton
        order={:use(:looping)}
        icon={icons.circle_dashed}
        caption="Loop"
        aria-pressed={hand.tool == :looping}
      />
    </div>
    <tags.Total/>
    <div class="row">
      <OrderButton
        order={:pause}
        icon={if session.is_paused { icons.play } else { icons.pause }}
        aria-pressed={session.is_paused}
      />
      <OrderButton order={:speed} icon={icons.fast_forward} aria-pressed={session.is_fast}/>
      <OrderButton order={:start_over} icon={icons.rotate_ccw}/>
      <OrderButton order={:show(:census)} icon={icons.clipboard_list}/>
      <OrderButton order={:show(:help)} icon={icons.circle_question_mark}/>
    </div>
  </footer>
}

view OrderButton(order: Order, icon: Drawing, caption: Str? = none, ...button) {
  command = commands.first_where(other => other.id == order) else return
  <button
    class={if caption is none { "ghost icon" } else { "" }}
    aria-label={caption else command.label}
    data-tip={command.label}
    data-tip-keys={command.keys.upper_ascii()}
    on.click={obey(order)}
    ...
  >
    <Icon name={icon}/>{caption else ""}
  </button>
}

pub view Dialogs() {
  match @showing {
    some(:help) => <dialog.Dialog aria-label="What's going on" on.close={close_dialog()}>
      <DialogHeading title="What's going on"/>
      <guide.Legend/>
      <shortcuts.Sheet commands={commands}/>
    </dialog.Dialog>
    some(:census) => <dialog.Sheet side={:right} aria-label="Carriers" on.close={close_dialog()}>
      <DialogHeading title="Carriers"/>
      <guide.Census/>
    </dialog.Sheet>
    // A stray tap outside mustn't throw away what has been typed, so this one needs an answer.
    some(:lesson_form) => <dialog.AlertDialog
      class="form-dialog"
      aria-label="Make a lesson"
      on.close={close_dialog()}
    >
      <LessonForm
        on.start={
          start_afresh(:written(value))
          close_dialog()
        }
        on.cancel={close_dialog()}
      />
    </dialog.AlertDialog>
    none => return
  }
}

view DialogHeading(title: Str) {
  <header class="row">
    <h2>{title}</h2>
    <button class="ghost icon end" aria-label="Close" on.click={close_dialog()}>
      <Icon name={icons.x}/>
    </button>
  </header>
}
