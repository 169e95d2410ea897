import icons { Icon }
import site
import widgets/dialog
import widgets/tabs
import widgets/toasts
import ./editor { Editor }
import ./identify { Identify }
import ./key
import ./key_screen { KeyScreen }
import ./library
import ./session
import ./speaker
import ./unreadable { UnreadableWarning }

// There's no signal in the forest, so the page keeps a copy of itself.
const config = site.Config { offline: site.Offline { files: ["forest.svg", "icon.svg"] } }

// Loading a file replaces only the entries that a guide was asked about, and said yes to.
claim before key.Key.merge(_, _, given_up) {
  given_up.is_empty()
    or any library.wants_to_replace(asked, _) returned agreed { agreed and asked == given_up }
}

// A key that couldn't be read is discarded only after a yes.
claim before unreadable.discard(_) { dialog.confirm returned true }

// Only these write to storage. Apart from a yes, only Save and Remove can lose a guide's own entry.
claim never uses Storage.set except [
  library.save_entry,
  library.remove,
  library.remove_samples,
  library.restore,
  library.save_merged,
  unreadable.discard,
]

claim never uses key.Key.put except [library.save_entry]
claim never uses key.Key.remove except [library.remove]
claim never uses key.Key.remove_samples except [library.remove_samples]

table Screen | label: Str | icon: icons.Drawing {
  identify   | "Identify" | icons.ear
  key        | "The key"  | icons.book_open
}

var screen = Screen.identify

view Page() {
  // The outermost element hears a key when nothing has the focus, which Identify doesn't.
  <div class="page" on.keydown={if @screen == :identify { identify.catch_space(event) }}>
    <Masthead/>
    <main>
      <UnreadableWarning/>
      <tabs.Panel id="screens">
        match @screen {
          :identify => <Identify/>
          :key => <KeyScreen/>
        }
      </tabs.Panel>
    </main>
    <Editor/>
    <dialog.ConfirmDialog/>
    <toasts.ToastList/>
  </div>
}

view Masthead() {
  <header class="masthead">
    <img src="/icon.svg" alt="" width="44" height="44"/>
    <hgroup>
      <h1>"What Was That Call"</h1>
      <p>"A key to the voices of Borneo's forest"</p>
    </hgroup>
    <tabs.Tabs
      id="screens"
      aria-label="Screens"
      items={Screen.all}
      selected={@screen}
      on.select={show(value)}
    >
      view label(tab) { <Icon name={tab.icon}/>{tab.label} }
    </tabs.Tabs>
  </header>
}

fn show(chosen: Screen) {
  session.finish_take()
  speaker.stop()
  @screen = chosen
}
