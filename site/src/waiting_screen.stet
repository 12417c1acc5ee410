// Every job that can't be started yet, and why.
import ../../src/board
import ./job_parts { place_name }
import ./job_row { JobRow }
import ./layout { Shell }

view WaitingScreen() at "/waiting" in Shell {
  live jobs = await Server.board.waiting()

  <title>"Waiting"</title>
  <main class="flow">
    <header>
      <hgroup>
        <h1>"Waiting"</h1>
        if not @jobs.is_empty() {
          <p>"{@jobs.size.with_noun("job", "jobs")} can't be started yet."</p>
        }
      </hgroup>
    </header>
    if @jobs.is_empty() { <p class="empty">"No job is waiting for anything."</p> }
    <ul class="jobs in-columns">
      for job in @jobs { <JobRow job={job} place={place_name(job.place)}/> }
    </ul>
  </main>
}
