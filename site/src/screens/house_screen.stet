import router
import widgets/dialog
import ../rules/house_draft { Draft }
import ../rules/logbook { House, People }
import ../store
import ./files { Backup, PastRain }
import ./house_form { HouseForm }
import ./timetable_form { Spells, WeekdaysForm }

pub view HouseScreen() {
  var draft = Draft.of(store.book.house)

  live house = store.book.house
  live too_deep = store.book.entries.count((_, entry) => {
    (entry.depth else 0).units > 10 * (@draft.height else @house.cistern.height)
  })

  // A backup or another tab can replace the house while its form is open.
  task follow_the_house {
    restart on @house

    @draft = Draft.of(@house)
  }

  <HouseForm
    title="The cistern"
    draft={edit @draft}
    on.save={if store.save_house(value) { store.report_success("Saved.") }}
  >
    if @too_deep > 0 {
      <p class="alert warning too-deep">
        "The log has {@too_deep.with_noun("dip", "dips")} deeper than this, which will count as full."
      </p>
    }
    <div class="row">
      <button class="primary">"Save"</button>
      <small class="muted">"Every past dip is worked out again from these measures."</small>
    </div>
  </HouseForm>
  <div class="halves">
    <WeekdaysForm/>
    <Spells/>
  </div>
  <div class="halves">
    <PastRain/>
    <Backup/>
  </div>
}

pub view StartScreen() {
  var draft = Draft {}
  var household: People? = 2

  action start(house: House) {
    skip if running

    people = @household else return
    if not store.has_nothing_to_lose() {
      detail = if store.is_unreadable {
        "The saved log that couldn't be read will be lost."
      } else {
        "What you've added to the sample will be lost."
      }

      is_agreed = await dialog.confirm(
        "Start a new log?",
        detail: detail,
        accept: "Replace",
        is_destructive: true,
      )
      if not is_agreed { return }
    }

    store.start_log(house, people)
    router.replace("?screen=outlook")
  }

  <HouseForm title="Describe your cistern" draft={edit @draft} on.save={start(value)}>
    <h2>"The household"</h2>
    <div class="fields">
      <label>
        "People here without a booking"
        <input inputmode="numeric" required value={edit @household}/>
      </label>
    </div>
    <div class="row">
      <button class="primary">"Start the log"</button>
      <small class="muted">"This replaces the sample, and anything that you've added to it."</small>
    </div>
  </HouseForm>
}
