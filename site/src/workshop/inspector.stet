// The panel for the pupil who was last picked.
import widgets/tabs
import ../rules/design { Design, PupilId }
import ./fitting { Fitting }
import ./trading { Trading }
import ./wardrobe { Wardrobe }

table Drawer | label: Str {
  fit        | "Fit the joins"
  dress      | "Name and dress"
}

pub view Inspector(design: Design, id: PupilId) {
  var drawer = Drawer.fit

  <section class="inspector card">
    <header>
      <h2>{design.name_of(id)}</h2>
      <tabs.Tabs
        id="drawers"
        aria-label="Tools"
        items={Drawer.all}
        selected={@drawer}
        on.select={@drawer = value}
      >
        view label(tab) { {tab.label} }
      </tabs.Tabs>
    </header>
    <tabs.Panel id="drawers">
      <div class="tools" key={id}>
        match @drawer {
          :fit => <Fitting design={design} id={id}/>
          :dress => <Wardrobe design={design} id={id}/>
        }
      </div>
      // This has no key, so that it keeps the focus as the picked pupil changes places.
      if @drawer == :dress { <Trading design={design} id={id}/> }
    </tabs.Panel>
  </section>
}
