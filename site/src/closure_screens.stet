// Where the contractor and the board request a closure, or change one.
import calls
import router
import widgets/dialog
import widgets/toasts
import ../../share/closure { Closure, notice_days, Phase }
import ../../share/days { Span }
import ../../src/closures { Schedule }
import ./closure_form { ClosureForm }
import ./layout { Shell }

view NewClosure() at "/closures/new" in Shell {
  live schedule = await Server.closures.schedule_to_change()
  live earliest = @schedule.today + notice_days

  <title>"Request a closure"</title>
  <main class="flow">
    <hgroup>
      <h1>"Request a closure"</h1>
      <p>"It's confirmed at once if every car that's cut off has a space."</p>
    </hgroup>
    <ClosureForm
      schedule={@schedule}
      initial_days={Span { first: @earliest, last: @earliest + 2 }}
      on.save={
        _ = await Server.closures.request(value.section_id, value.days)
        toasts.show("The closure is confirmed.", kind: :success)
        router.push("/")
      }
    />
  </main>
}

view ClosureScreen(id: Text) at "/closures/{id}" in Shell {
  live schedule = await Server.closures.schedule_to_change()

  <title>"A closure"</title>
  <main class="flow">
    if @schedule.closures.first_where(it => it.id == id) is some(saved) {
      <ClosureEditor schedule={@schedule} saved={saved}/>
    } else {
      <h1>"That closure has been canceled."</h1>
      <a href="/">"Back to the schedule"</a>
    }
  </main>
}

view ClosureEditor(schedule: Schedule, saved: Closure) {
  live decision = calls.deciding_on(saved)
  live name = schedule.streets.name_of(saved.section_id)
  live phase = saved.phase(schedule.today)

  action cancel() {
    skip if running

    if await dialog.confirm(
      "Cancel the closure of {@name}?",
      accept: "Cancel it",
      decline: "Keep it",
      is_destructive: true,
    ) {
      await Server.closures.cancel(@decision.seen)
      toasts.show("The closure has been canceled.")
      router.push("/")
    }
  }

  <header>
    <hgroup>
      <h1>"Closure of {@name}"</h1>
      <p class="row">{saved.days.text()} <PhaseBadge phase={@phase}/></p>
    </hgroup>
    if @phase is :upcoming | :on_hold {
      <button on.click={cancel()}>"Cancel the closure"</button>
    }
  </header>
  if @phase is :finished {
    <p class="empty">"This work has finished."</p>
  } else {
    <ClosureForm
      key={saved.days.text()}
      schedule={schedule}
      saved={saved}
      initial_days={saved.days}
      on.save={
        await Server.closures.reschedule(@decision.seen, value.days)
        toasts.show("The closure is confirmed for {value.days.text()}.", kind: :success)
        router.push("/")
      }
    />
  }
}

pub view PhaseBadge(phase: Phase) { <span class="badge {tone(phase)}">{phase.label}</span> }

table tone(phase: Phase) -> Literal {
  :on_hold   => "danger"
  :upcoming  => "success"
  :under_way => "primary"
  :finished  => ""
}
