import router
import widgets/dialog
import widgets/tabs
import ./explain/explanation { Explanation }
import ./printout { Printout }
import ./rules/puzzle { Puzzle }
import ./trick { Trick }
import ./workshop/commands
import ./workshop/draft
import ./workshop/dragging
import ./workshop/workshop { Workshop }

table Screen | label: Str {
  trick      | "The trick"
  explain    | "How it works"
  make       | "Make your own"
  print      | "Print"
}

const sample_puzzle = Puzzle.of(draft.sample_design) else panic("the solver finishes any design")

// Undo doesn't outlast a reload, so the maker has to have said yes.
claim before draft.replace_with_sample() { dialog.confirm returned true }

live screen = Screen.from_name(router.fragment()) else :trick
live own_puzzle = Puzzle.of(draft.current)
live shown_puzzle = @own_puzzle else sample_puzzle

// A handle or a slider that has left the screen never hears the pointer let go.
task call_off_on_leaving {
  restart on @screen

  dragging.call_off_and_forget_pointer()

  // A slider can also be in the middle of a change with no pointer holding it.
  draft.discard_trial()
}

view Page() {
  <div class="page" on.keydown={if @screen == :make { commands.press(event) }}>
    <header class="masthead">
      <h1>"The " <em>"Extra"</em> " Pupil"</h1>
      <tabs.Tabs
        id="screens"
        aria-label="Screens"
        items={Screen.all}
        selected={@screen}
        on.select={router.step("#{value.name}")}
      >
        view label(tab) { {tab.label} }
      </tabs.Tabs>
    </header>
    <main>
      <tabs.Panel id="screens">
        // A link scrolls to the element that it names, which has to be there before its screen is.
        for each_screen in Screen.all { <span id={each_screen.name} class="screen-top"></span> }
        if draft.is_unsaved {
          <p class="alert danger" role="alert">"Your changes couldn't be saved on this device."</p>
        }
        if draft.is_stand_in {
          <p class="alert warning">"Your saved design couldn't be read, so another is shown."</p>
        }
        if @own_puzzle is none and @screen != :make {
          <p class="alert warning">
            <span>
              "Your design isn't finished, so this is the sample class. "
              <a href="#make">"Finish yours"</a>
            </span>
          </p>
        }
        match @screen {
          :trick => <Trick puzzle={@shown_puzzle}/>
          :explain => <Explanation puzzle={@shown_puzzle}/>
          :make => <Workshop/>
          :print => <Printout puzzle={@shown_puzzle}/>
        }
      </tabs.Panel>
    </main>
    <dialog.ConfirmDialog/>
  </div>
}
