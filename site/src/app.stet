import extra/panes { Pane, Panes }
import widgets/dialog
import widgets/toasts
import widgets/tooltips
import ./state/commands
import ./state/document
import ./state/forms
import ./state/unreadable
import ./views/clip_form { ClipForm }
import ./views/district_form { DistrictForm }
import ./views/header { Header }
import ./views/help { Help }
import ./views/register_form { RegisterForm }
import ./views/search_form { SearchForm }
import ./views/sidebar { Sidebar }
import ./views/stage { Stage }
import ./views/timeline { Timeline }
import ./views/townland_form { NewTownlandForm, TownlandForm }
import ./views/transfer_form { TransferForm }

// The page changes what the browser holds only to save the atlas, or after a yes to discarding.
claim before unreadable.discard(_) { dialog.confirm returned true }
claim never uses Storage.set except [document.save, unreadable.discard]

const layout = [
  Pane { label: "Map", least: 240 },
  Pane { label: "Timeline", size: 280, least: 100 },
]

view Page() {
  // A handle that's taken off the page in the middle of a drag never hears it end, so the page
  // does.
  <div
    class="app"
    on.keydown={commands.press(event)}
    on.pointerup={document.drop_preview()}
    on.pointercancel={document.drop_preview()}
  >
    <Header/>
    <main>
      <Panes panes={layout} is_stacked={true}>
        view pane(index) {
          if index == 0 { <Stage/> } else { <Timeline/> }
        }
      </Panes>
    </main>
    <Sidebar/>
    if forms.current is some(form) { <OpenForm form={form}/> }
    <dialog.ConfirmDialog/>
    <toasts.ToastList/>
    <tooltips.Tooltips/>
  </div>
}

view OpenForm(form: forms.Form) {
  match form {
    :search(purpose) => <SearchForm purpose={purpose}/>
    :clip(townland, kind, stay) => <ClipForm id={townland} kind={kind} stay={stay}/>
    :new_register => <RegisterForm id={none}/>
    :register(id) => <RegisterForm id={id}/>
    :transfer => <TransferForm/>
    :district(id) => <DistrictForm id={id}/>
    :new_townland(plots, _) => <NewTownlandForm plots={plots}/>
    :townland(id) => <TownlandForm id={id}/>
    :help => <Help/>
  }
}
