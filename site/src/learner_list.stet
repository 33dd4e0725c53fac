// Learners in a few words each, with their next steps.
import ../../src/cards { Card }
import ./parts { PersonLink }
import ./recording { RecordButton }
import ./trail { SmallTrail, StatusBadge }

pub view LearnerList(learners: [Card], empty: Str) {
  if learners.is_empty() { <p class="empty">{empty}</p> }
  <ul class="roll learners">
    for card in learners {
      <li>
        <PersonLink id={card.person_id} name={card.person} detail={card.skill}/>
        <div class="row end">
          if card.may_record_at is none {
            <StatusBadge card={card}/>
          } else {
            <RecordButton card={card}/>
          }
          <SmallTrail card={card}/>
        </div>
      </li>
    }
  </ul>
}
