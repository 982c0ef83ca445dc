// The panel for the pupil who was last picked.
import ../rules/design { Design, PupilId }
import ./fitting { Fitting }

pub view Inspector(design: Design, id: PupilId) {
  <section class="inspector card">
    <header><h2>{design.name_of(id)}</h2></header>
    <div class="tools" key={id}><Fitting design={design} id={id}/></div>
  </section>
}
