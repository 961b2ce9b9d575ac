// Describes the cistern, the roof and the tanker, beside a drawing that follows the typing.
import ../drawing/section { Section }
import ../rules/cistern { Centimeters }
import ../rules/house_draft { Draft, Outline, flaw }
import ../rules/logbook { House }
import ../words { liters }

// `children` ends the form, and has its button.
pub view HouseForm(title: Str, edit draft: Draft, on.save: House, children: view()) {
  live problem = if @draft.house() is some(house) { flaw(house) } else { none }

  fn submit() {
    house = @draft.house() else return
    if @problem is none { on.save(house) }
  }

  <div class="halves">
    <form class="panel" on.submit={submit()}>
      <h1>{title}</h1>
      <div class="fields level">
        <label>"Name" <input autocomplete="off" maxlength="60" value={edit @draft.name}/></label>
        <label>
          "Shape"
          <select aria-label="Shape" value={edit @draft.outline}>
            for outline in Outline.all { <option value={outline.name}>{outline.label}</option> }
          </select>
        </label>
        <Measures key={@draft.outline} draft={edit @draft}/>
        <label>
          "Roof that drains to it (m²)"
          <input inputmode="numeric" required value={edit @draft.roof_area}/>
        </label>
      </div>
      <h2>"The tanker"</h2>
      <div class="fields level">
        <label>
          "A full load (L)" <input inputmode="numeric" required value={edit @draft.load}/>
        </label>
        <label>
          "Notice it needs (days)"
          <input inputmode="numeric" required value={edit @draft.notice_days}/>
        </label>
        <label>
          "Reserve to keep (L)" <input inputmode="numeric" required value={edit @draft.reserve}/>
        </label>
      </div>
      if @problem is some(message) { <p class="alert danger" role="alert">{message}</p> }
      children()
    </form>
    <Preview draft={@draft}/>
  </div>
}

view Measures(edit draft: Draft) {
  match @draft.outline {
    :box => {
      <Measure label="Length" value={edit @draft.length}/>
      <Measure label="Width" value={edit @draft.width}/>
    }
    :drum => <Measure label="Diameter" value={edit @draft.diameter}/>
    :jar => {
      <Measure label="Diameter" value={edit @draft.diameter}/>
      <Measure label="Neck's diameter" value={edit @draft.neck}/>
      <Measure label="Floor to shoulder" value={edit @draft.shoulder}/>
    }
    :barrel => <Measure label="Length" value={edit @draft.length}/>
  }
  <Measure
    label={if @draft.outline == :barrel { "Diameter" } else { "Floor to overflow" }}
    value={edit @draft.height}
  />
}

view Measure(label: Str, edit value: Centimeters?) {
  <label>"{label} (cm)" <input inputmode="numeric" required value={edit @value}/></label>
}

view Preview(draft: Draft) {
  // The drawing doesn't depend on the roof, so it needn't wait for that.
  live drawn = Draft { ..draft, roof_area: 1 }.house()

  <section class="panel preview">
    if @drawn is some(house) {
      <h2>"It holds {liters(house.cistern.capacity())}"</h2>
      <Section house={house} level={none}/>
      if house.load + house.reserve > house.cistern.capacity() {
        <p class="alert warning">
          "A full load doesn't fit on top of the reserve, so you'd have to run low before each one."
        </p>
      }
    } else {
      <p class="empty">"Measure the cistern on the inside, and it will be drawn here."</p>
    }
  </section>
}
