// Where a lead chooses the hour at which days change hands.
import ../../share/days { Handover }
import ../../share/words
import ../../src/team

pub view HandoverForm(handover: Handover) {
  // allow(unchecked-edit): The hour is the only field, and it follows what's saved.
  <form class="row" on.submit={await Server.team.set_handover(form)}>
    <select name="hour" aria-label="Handover" value="{handover}" key={handover}>
      for hour in 0..=days.latest_handover {
        <option value="{hour}">{words.hour(hour)}</option>
      }
    </select>
    <button>"Save handover"</button>
  </form>
}
