// The coordinator's view of a week: the order, the reason for each position, and the calendar that
// results.
import icons
import locale
import widgets/tabs
import ../../share/slots { Monday, days_after, weekdays_of }
import ../../src/proposal { Absence, WeekPlan }
import ../../src/to_do
import ./getting_started { GettingStarted }
import ./layout { Empty, Shell, Stepper }
import ./publish_bar { PublishBar }
import ./turn_reasons { TurnCard }
import ./wording { week_text }

table Tab | label: Str {
  order   | "Order and reasons"
  days    | "Day by day"
}

view ProposalScreen(week: Monday? = none) at "/pick" in Shell {
  live plan = await Server.proposal.plan(week)
  live to_do = await Server.to_do.get()
  var tab = Tab.order

  <title>"The pick"</title>
  <header>
    <hgroup>
      <h1>"The pick for {week_text(@plan.monday)}"</h1>
      <p>"The pantries that have lately found the least choose first."</p>
    </hgroup>
    <Stepper
      unit="week"
      previous="/pick?week={days_after(@plan.monday, -7)}"
      next="/pick?week={days_after(@plan.monday, 7)}"
    >
      <a class="button" href="/pick">"Next week"</a>
    </Stepper>
  </header>
  if @to_do.forgotten_week is some(monday) and monday != @plan.monday {
    <p class="alert warning">
      <span>
        "This week has begun, and hasn't been published. "
        <a href="/pick?week={monday}">"Publish what's left of it"</a>
      </span>
    </p>
  }
  if not @to_do.has_lists {
    <GettingStarted to_do={@to_do}/>
  } else if @plan.stage is :over {
    <Empty icon={icons.calendar_off} title="That week is over">
      <p>"It was never published."</p>
    </Empty>
  } else if @plan.rows.is_empty() {
    <Empty icon={icons.list_ordered} title="No pantry has a turn">
      <p>"A pantry takes a turn once it has ranked some times."</p>
    </Empty>
  } else {
    <PublishBar plan={@plan} key={@plan.monday}/>
    <Figures plan={@plan}/>
    <tabs.Tabs
      id="plan"
      aria-label="Views"
      items={Tab.all}
      selected={@tab}
      on.select={@tab = value}
    >
      view label(shown) { {shown.label} }
    </tabs.Tabs>
    <tabs.Panel id="plan">
      match @tab {
        :order => <ol class="turns">
          for row in @plan.rows { <TurnCard row={row}/> }
        </ol>
        :days => <Days plan={@plan}/>
      }
    </tabs.Panel>
  }
  if not @plan.sitting_out.is_empty() { <SittingOut plan={@plan}/> }
}

view Figures(plan: WeekPlan) {
  live placed = plan.rows.count(row => row.slot is not none)
  live first_choices = plan.rows.count(row => row.passed_over.is_empty())

  <dl class="stats">
    <div><dt>"Pantries with a turn"</dt><dd>"{plan.rows.size}"</dd></div>
    <div><dt>"Got their first choice"</dt><dd>"{@first_choices}"</dd></div>
    <div>
      <dt>"Left without a time"</dt>
      <dd class.danger={@placed < plan.rows.size}>"{plan.rows.size - @placed}"</dd>
    </div>
    <div><dt>"Places left over"</dt><dd>"{plan.openings.sum(it => it.places) - @placed}"</dd></div>
  </dl>
}

view Days(plan: WeekPlan) {
  <div class="week">
    for weekday in weekdays_of(plan.openings.map(opening => opening.slot)) key weekday {
      <div class="day">
        <h2>{locale.weekday_name(weekday)}</h2>
        for opening in plan.openings if opening.slot.weekday == weekday key opening.slot {
          given = plan.rows.filter(row => row.slot == opening.slot)
          <div class="tile slot" class.vacant={given.is_empty()}>
            <small>{locale.time(opening.slot.starts)}</small>
            for row in given { <strong>{row.pantry}</strong> }
            if given.size < opening.places {
              <span class="muted">"{opening.places - given.size} free"</span>
            }
          </div>
        }
      </div>
    }
  </div>
}

view SittingOut(plan: WeekPlan) {
  <section>
    <h2>"Not taking a turn"</h2>
    <ul class="list sitting-out">
      for absent in plan.sitting_out key absent.pantry {
        <li><div>{absent.pantry} <small>{absence_text(absent.why)}</small></div></li>
      }
    </ul>
  </section>
}

table absence_text(why: Absence) -> Str {
  :paused   => "Paused"
  :skipping => "Isn't collecting that week"
  :no_list  => "Hasn't ranked any times"
}
