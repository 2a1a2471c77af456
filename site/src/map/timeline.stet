// The generations, with how many holdings each has had in their old parishes.
import ../land/land { holding_count }
import ../play/session
import ../rules/landmarks { last_generation, year_of }

pub view Timeline() {
  <div class="timeline">
    <p>"Of {holding_count} holdings, in their old parishes"</p>
    <ol>
      for generation in 0..=last_generation {
        <li aria-current={if generation == session.outing.generation { "step" }}>
          <span>{year_of(generation)}</span>
          if generation <= session.outing.generation {
            <b>{session.count_in_place(session.country, session.history.border_in(generation))}</b>
          } else {
            <i aria-hidden="true">"·"</i>
          }
        </li>
      }
    </ol>
  </div>
}
