// One summer's page of the logbook.
import icons { Icon }
import ../rules/story
import ../rules/summer { Summer }
import ./parts { dollars }

pub view Report(summer: Summer) {
  for milestone in summer.milestones key milestone.name {
    <p class="milestone">
      <Icon name={icons.award}/>"{milestone.title}: {dollars(milestone.award)}"
    </p>
  }
  for i, line in story.tell(summer) key i { <p>{line}</p> }
  <p class="muted">
    "{summer.visitors.with_noun("visitor", "visitors")} gave {dollars(summer.donations)}. "
    "The grant was {dollars(summer.grant)}."
  </p>
}
