// The instructions, and the keyboard's shortcuts.
import widgets/dialog
import widgets/shortcuts { Command }
import ../game
import ../rules/sauce { Sauce }

pub type Shortcut = choose(Sauce) | serve | wipe | open_menu | open_help

pub var is_open = false

pub live commands = Sauce.all.map(sauce => {
  Command {
    id: Shortcut.choose(sauce),
    label: "Choose {sauce.name_on_menu}",
    keys: "{Int(sauce) + 1}",
  }
})
  + [
    Command { id: Shortcut.serve, label: "Serve the plate", keys: "s" },
    Command { id: Shortcut.wipe, label: "Wipe the plate", keys: "w" },
    Command { id: Shortcut.open_menu, label: "Open the menu", keys: "m" },
    Command { id: Shortcut.open_help, label: "How to play", keys: "?" },
  ]

pub fn run(shortcut: Shortcut) {
  match shortcut {
    :choose(sauce) => game.choose(sauce)
    :serve => game.serve()
    :wipe => game.wipe()
    :open_menu => game.open_menu()
    :open_help => open()
  }
}

pub fn open() { @is_open = true }

pub view Help() {
  <dialog.Dialog class="help light" aria-label="How to play" on.close={@is_open = false}>
    <h2 tabindex="-1" autofocus>"How to play"</h2>
    <ol>
      <li>
        <b>"Fling. "</b>
        "Choose a sauce, swipe where you want it, and let go. A slow swipe lays a ribbon, a fast "
        "one spatters, and a tap drops a dollop. Wipe the plate as often as you like."
      </li>
      <li>
        <b>"Serve. "</b>
        "The critic measures balance, empty space, stray spots and the longest sweep, and starts "
        "with whatever cost you the most marks."
      </li>
      <li>
        <b>"Learn. "</b>
        "Every critic wants something different, and never has a change of heart. You get three "
        "plates, and the best goes on the menu. A perfect 100 is always possible."
      </li>
      <li>
        <b>"Cook a season. "</b>
        "Five critics who disagree, and then a verdict on your five best plates, with up to three "
        "stars. A season is saved as you go."
      </li>
    </ol>
    <h3>"With a keyboard"</h3>
    <p>
      "Tab to the plate, and aim with the arrow keys. Press Enter to begin a swipe, steer it with "
      "the arrows, and press Enter to fling, or Shift and Enter to fling hard. Escape calls it off."
    </p>
    <shortcuts.Sheet class="keys" commands={@commands}/>
    <footer><button class="primary" on.click={@is_open = false}>"Yes, chef"</button></footer>
  </dialog.Dialog>
}
