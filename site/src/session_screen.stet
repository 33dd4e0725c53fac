// One session's sheet.
import locale
import time { Date }
import ../../src/account
import ../../src/sheet
import ./layout { Shell }
import ./session_editing { SessionButtons }
import ./session_parts { time_and_place }

view SessionScreen(day: Date) at "/sessions/{day}" in Shell {
  live me = await Server.account.me()
  live shown = await Server.sheet.for_day(day)

  <title>{locale.date(day, :long)}</title>
  <header>
    <hgroup><h1>{locale.date(day, :full)}</h1><p>{time_and_place(@shown.session)}</p></hgroup>
    if @me.standing is :organizer { <SessionButtons session={@shown.session}/> }
  </header>
}
