// The first screen: the employer's dates, with the cheapest first.
import icons { Icon }
import ../../share/spans { Times }
import ../../src/account
import ../../src/consent
import ../../src/dates
import ../../src/departments
import ../../src/hours
import ../../src/schedule
import ./date_form { NewDateDialog }
import ./layout { Shell }
import ./parts { AllowanceMeter }
import ./proposal_card { ProposalCard }
import ../../share/schedules

const morning = Times { starts: spans.time_of(9 * 60), ends: spans.time_of(12 * 60) }

view DatesScreen() at "/" in Shell {
  live me = await Server.account.me()
  live ranking = await Server.dates.ranking()
  live balance = await Server.hours.balance()
  live committee = await Server.departments.list()
  live entries = await Server.schedule.mine()
  live own_days = await Server.consent.mine()
  live has_post = @committee.any(
    it => it.department.details.delegate_id == @me.id
      or it.department.details.alternate_id == @me.id
  )
  var is_adding = false

  <title>"Proposed dates"</title>
  <header>
    <hgroup>
      <h1>"Proposed dates"</h1>
      <p>"Ranked by the paid hours that it takes to seat every department."</p>
    </hgroup>
    if @me.is_chair {
      <a class="button" href="/find"><Icon name={icons.search}/>"Find a better time"</a>
      <button class="primary" on.click={@is_adding = true}>
        <Icon name={icons.plus}/>"Add dates"
      </button>
    }
  </header>

  if @me.is_chair and @balance.allowance == 0 {
    <Reminder href="/settings" link="Open the settings">
      "Set your allowance of paid hours, and your time zone."
    </Reminder>
  }
  if @me.is_chair and @committee.is_empty() {
    <Reminder href="/committee" link="Set up the committee">
      "Invite your members, and add their departments."
    </Reminder>
  }
  if @has_post and not schedules.has_shifts_from(@entries, @me.today) {
    <Reminder href="/schedule" link="Enter your shifts">
      "You have no shifts entered, so no time off will be asked for you."
    </Reminder>
  }
  if @balance.allowance > 0 { <AllowanceMeter balance={@balance}/> }

  if @ranking.ranked.is_empty() {
    <p class="empty">
      if @ranking.blocked.is_empty() {
        "No dates are waiting for a decision."
      } else {
        "None of the proposed dates works yet."
      }
    </p>
  }
  <ol class="cards ranked">
    for proposal in @ranking.ranked {
      <ProposalCard
        proposal={proposal}
        preference={@ranking.preference}
        minutes_left={@balance.left}
        is_cheapest={proposal.minutes == @ranking.ranked.first()?.minutes}
        is_chair={@me.is_chair}
        own_days={@own_days}
      />
    }
  </ol>
  if not @ranking.blocked.is_empty() {
    <h2>"Dates that don't work"</h2>
    <ul class="cards blocked">
      for proposal in @ranking.blocked {
        <ProposalCard
          proposal={proposal}
          preference={@ranking.preference}
          minutes_left={@balance.left}
          is_cheapest={false}
          is_chair={@me.is_chair}
          own_days={@own_days}
        />
      }
    </ul>
  }
  if @is_adding {
    <NewDateDialog
      suggested={spans.on_day(@me.today.plus_days(7) else @me.today, morning)}
      on.close={@is_adding = false}
    />
  }
}

view Reminder(href: Href, link: Str, children: view()) {
  <div class="alert warning notice"><p>children()</p><a href={href}>{link}</a></div>
}
