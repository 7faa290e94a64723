// Where a week stands, and the button that publishes it.
import calls
import icons { Icon }
import widgets/dialog
import ../../share/slots { days_after }
import ../../src/proposal { WeekPlan }
import ./wording { day_text, week_text }

pub view PublishBar(plan: WeekPlan) {
  live decision = calls.deciding_on(plan.outline)

  <div class="tile row publish-bar">
    match plan.stage {
      :ready => {
        <div class="two-lines">
          <strong>"This is a proposal"</strong>
          <small>
            "It follows the lists and the visits as they come in. Pantries see it once you publish."
          </small>
        </div>
        <button
          class="primary"
          on.click={
            if await dialog.confirm(
              "Publish {week_text(plan.monday)}?",
              warnings(plan),
              accept: "Publish",
            ) {
              await Server.proposal.publish(@decision.seen)
            }
          }
        >
          <Icon name={icons.send}/>
          "Publish the week"
        </button>
      }
      :published(by, on) => {
        <div class="two-lines">
          <strong>"Published by {by} on {day_text(on)}"</strong>
          <small>"This is the pick as it was made. The calendar has any changes since."</small>
        </div>
        <a class="button" href="/calendar?week={plan.monday}">"Open the calendar"</a>
      }
      :too_early | :over => {
        <div class="two-lines">
          <strong>"This is only a preview"</strong>
          <small>"You can publish it from {day_text(days_after(plan.monday, -7))}."</small>
        </div>
      }
    }
  </div>
  if plan.stage is :ready and plan.unrecorded > 0 {
    <p class="alert warning">
      <span>
        "{plan.unrecorded.with_noun("past collection has", "past collections have")} no record yet, which may change the order. "
        <a href="/visits">"Open the visits"</a>
      </span>
    </p>
  }
}

fn warnings(plan: WeekPlan) -> Text {
  unplaced = plan.rows.count(row => row.slot is none)
  unranked = plan.sitting_out.count(absent => absent.why is :no_list)
  var text = ""
  if unplaced > 0 {
    text.add("{unplaced.with_noun("pantry", "pantries")} will be left without a time. ")
  }

  if unranked > 0 {
    text.add("{unranked.with_noun("pantry hasn't", "pantries haven't")} ranked any times. ")
  }

  "{text}Each pantry will be emailed its time, and the order can't be changed afterward."
}
