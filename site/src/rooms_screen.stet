// The whole home at a glance, drawn as a house.
import icons { Icon }
import ../../src/account
import ../../src/board { RoomTile }
import ../../src/cards { Status }
import ../../src/keep_out { KeepOut }
import ./job_parts { RoomIcon, status_class, who_is_doing }
import ./layout { Shell }
import ./times { day_and_time }

view RoomsScreen() at "/rooms" in Shell {
  live me = await Server.account.me()
  live rooms = await Server.board.home()
  live finished_count = @rooms.count(room => room.state is :finished)
  live to_clean_count = @rooms.count(room => room.state is not :no_jobs)

  <title>"Rooms"</title>
  <main class="flow">
    <header>
      <hgroup>
        <h1>"Rooms"</h1>
        if @to_clean_count > 0 {
          <p>"{@finished_count} of {@to_clean_count.with_noun("room", "rooms")} finished"</p>
        }
      </hgroup>
      if @me.role is :parent {
        <a class="button" href="/rooms/new"><Icon name={icons.plus}/>"Add a room"</a>
      }
    </header>
    if @rooms.is_empty() {
      <p class="empty">"The rooms will be here once a parent has added them."</p>
    } else {
      <div class="house">
        <div class="roof"></div>
        <ul>
          for room in @rooms { <li><RoomLink room={room}/></li> }
        </ul>
      </div>
      <Legend/>
    }
  </main>
}

view RoomLink(room: RoomTile) {
  <a
    class="room"
    class.finished={room.state is :finished}
    class.closed={room.keep_out is not none}
    href="/rooms/{room.id}"
  >
    <RoomIcon kind={room.kind}/>
    <h2>{room.name}</h2>
    <small>{summary(room)}</small>
    if room.keep_out is some(sign) { <KeepOutSign sign={sign}/> }
    <div class="marks" aria-hidden="true">
      for i, status in room.statuses.sorted_by(place_in_bar) key i {
        <span class={status_class(status)}></span>
      }
    </div>
    if room.state is :drying(_) {
      <span class="drops" aria-hidden="true"><Icon name={icons.droplets}/></span>
    }
    if room.state is :finished {
      <span class="hanko" aria-hidden="true"><Icon name={icons.sparkles}/></span>
    }
  </a>
}

pub view KeepOutSign(sign: KeepOut) {
  <p class="keep-out">
    <strong><Icon name={icons.ban}/>"Keep out"</strong>
    match sign {
      :being_wetted(job) => " while {who_is_doing(job)}"
      :drying(until) => " until {day_and_time(until)}"
    }
  </p>
}

pub fn summary(room: RoomTile) -> Text {
  match room.state {
    :no_jobs => "No jobs"
    :work_left => "{room.statuses.count(it => it is :done(_))} of {room.statuses.size} done"
    :dirt_coming => "Work elsewhere will dirty it"
    :drying(until) => "Drying until {day_and_time(until)}"
    :finished => "Finished"
  }
}

// A room's bar fills from the left.
table place_in_bar(status: Status) -> Int {
  :done(_)                => 0
  :held(_)                => 1
  :ready                  => 2
  :waiting or :to_redo(_) => 3
}

view Legend() {
  <div class="row legend muted">
    <span class="job-status is-done">"Done"</span>
    <span class="job-status is-held">"Under way"</span>
    <span class="job-status is-ready">"Ready"</span>
    <span class="job-status is-waiting">"Waiting"</span>
  </div>
}
