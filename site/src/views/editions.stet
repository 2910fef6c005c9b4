// A tab for each edition, above the open one's reel.
import widgets/tabs
import ../desk
import ../reel/explain { clock }

pub view Editions(children: view()) {
  <header class="editions">
    <tabs.Tabs
      id="editions"
      class="choices"
      aria-label="Editions"
      items={List.filled_by(desk.plan.editions.size, place => Size(place))}
      selected={desk.plan.open}
      on.select={desk.open_edition(value)}
    >
      view label(place) { <Label place={place}/> }
    </tabs.Tabs>
  </header>
  <tabs.Panel id="editions" class="open-edition">children()</tabs.Panel>
}

view Label(place: Size) {
  edition = desk.plan.editions.get(place) else return
  made = desk.reels.get(place) else return

  <span class="edition-name">{edition.name}</span>
  " "
  <small>{clock(made.reel.length())}</small>
}
