// A tab for each edition, above the open one's reel.
import icons { Icon }
import widgets/dialog { Dialog }
import widgets/tabs
import ../desk
import ../gestures
import ../plan { NameRefusal, most_editions }
import ../reel/times { clock }

pub view Editions(children: view()) {
  <header class="editions">
    <tabs.Tabs
      id="editions"
      class="choices"
      aria-label="Editions"
      items={List.filled_by(desk.plan.editions.size, place => Size(place))}
      selected={desk.plan.open}
      on.select={desk.open_edition(value)}
    >
      view label(place) { <Label place={place}/> }
    </tabs.Tabs>
    <Tools/>
  </header>
  <tabs.Panel id="editions" class="open-edition">children()</tabs.Panel>
}

view Label(place: Size) {
  named = desk.reels.get(place) else return

  <span class="edition-name">{named.name}</span>
  " "
  <small>{clock(named.highlights.length())}</small>
}

view Tools() {
  // This is held by name, since another tab may open, move or delete the edition meanwhile.
  var renaming: Text? = none
  live renaming_at = desk.plan.editions.find_where(edition => edition.name == @renaming)

  task close_when_gone {
    run while @renaming is not none and @renaming_at is none

    @renaming = none
  }

  // Add and Delete each open another edition, which the rest of a double click would then act on.
  <div class="tools">
    <button
      class="small ghost"
      aria-label="Add edition"
      data-control={gestures.acts_once}
      data-tip="Copy this edition, for up to {most_editions} in all"
      disabled={desk.plan.editions.size == most_editions}
      on.click={desk.add_edition()}
    >
      <Icon name={icons.plus}/>"Add"
    </button>
    <button
      class="small ghost"
      aria-label="Rename edition"
      on.click={@renaming = desk.edition.name}
    >
      <Icon name={icons.pencil}/>"Rename"
    </button>
    <button
      class="small ghost"
      aria-label="Delete edition"
      data-control={gestures.acts_once}
      disabled={desk.plan.editions.size == 1}
      on.click={desk.delete_edition()}
    >
      <Icon name={icons.trash_2}/>"Delete"
    </button>
  </div>
  if @renaming_at is some(place) { <Rename place={place} on.close={@renaming = none}/> }
}

view Rename(place: Size, on.close) {
  var typed: Text = desk.plan.editions[place].name
  var refusal: NameRefusal? = none

  fn submit() {
    @refusal = desk.rename_edition(place, @typed)
    if @refusal is none { on.close() }
  }

  <Dialog aria-label="Rename this edition" on.close={on.close()}>
    <h2>"Rename this edition"</h2>
    <form on.submit={submit()}>
      <label>
        "Edition name" <input autofocus value={edit @typed} on.input={@refusal = none}/>
      </label>
      if @refusal is some(refusal) {
        <p class="refusal danger" role="alert">
          match refusal {
            :blank => "An edition's name can't be blank."
            :taken(name) => "Another edition is already called “{name}”."
          }
        </p>
      }
      <footer>
        <button type="button" on.click={on.close()}>"Cancel"</button>
        <button class="primary">"Rename"</button>
      </footer>
    </form>
  </Dialog>
}
