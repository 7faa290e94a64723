// The steps that a new food bank takes before its first pick.
import icons { Icon }
import ../../src/to_do { ToDo }

pub view GettingStarted(to_do: ToDo) {
  <div class="card stack getting-started">
    <h2>"Before your first pick"</h2>
    <ol class="list">
      <Step is_done={to_do.has_times} link="/times" title="Set the collection times">
        "Check the time zone there too. It's {to_do.zone_name} now."
      </Step>
      <Step is_done={to_do.has_pantries} link="/pantries" title="Add your pantries">
        "Each starts out as if it had found fair shelves."
      </Step>
      <Step is_done={to_do.has_pantry_people} link="/people" title="Invite their people">
        "Invite your warehouse workers too, so that they can record each visit."
      </Step>
      <li>
        <Icon name={icons.hourglass}/>
        <div>
          "Wait for the pantries to rank their times"
          <small>"The proposed week will appear here."</small>
        </div>
      </li>
    </ol>
  </div>
}

view Step(is_done: Bool, link: Href, title: Str, children: view()) {
  <li class.done={is_done}>
    if is_done {
      <Icon name={icons.circle_check} class="success"/>
    } else {
      <Icon name={icons.circle}/>
    }
    <div>
      <a href={link}>{title}</a>
      if is_done { <span class="sr-only">" (done)"</span> }
      <small>children()</small>
    </div>
  </li>
}
