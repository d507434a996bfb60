// A box to tick for each day of the week.
import editing { Draft }
import ../../share/weekdays { Weekday }

pub view WeekdayBoxes(legend: Str, edit ticked: Draft<List<Weekday>>) {
  <fieldset class="weekdays" form-part={edit @ticked}>
    <legend>{legend}</legend>
    for weekday in Weekday.all {
      <label>
        <input type="checkbox" value={weekday.name} checked={edit @ticked}/>
        {weekday.title()}
      </label>
    }
  </fieldset>
}
