#!/usr/bin/env python3
"""Plants mistakes in a copy of the last commit, one at a time, and sees that each is caught.

Run it from the project's top. Give it some words to plant only the mistakes whose names have one.
"""
import subprocess
import sys
import tempfile
from pathlib import Path

# Each mistake has a name, the stet command that has to catch it, the file under site/src, and
# then the right code and the wrong code. They're grouped by what they break.
MISTAKES = [
    # Which departures are offered, and with which vehicle and boats
    ("a group lets a boat go that it could have caught", "prove", "rules/ferry.stet",
     "boats_missed * shuttle.seats", "(boats_missed + 1) * shuttle.seats"),
    ("departures take their turns by letter", "prove", "rules/trip.stet",
     "(@start.on_island(offset).minutes, @departure)",
     "(@departure, @start.on_island(offset).minutes)"),
    ("departures on two clocks take their turns by their digits", "prove", "rules/day_plan.stet",
     "run.rank(visit.offset)", "run.rank(0)"),
    ("one departure takes its vehicle out for two ships at once", "prove", "rules/trip.stet",
     "not @is_same_tour(other)", "@run != other.run"),
    ("a ship's clock is converted the wrong way", "prove", "rules/clock.stet",
     "@minutes }.on_island(offset)", "@minutes }.on_island(-offset)"),
    ("equal times are open round the clock", "prove", "rules/route.stet",
     "{ @closes < @opens }", "{ @closes <= @opens }"),
    ("the offers leave out a busy day", "prove", "rules/season.stet",
     "found.extend(plan_day(", "if day.visits.size > 2 { continue }\n    found.extend(plan_day("),
    ("the minutes late are off by one", "test rules/agreement.tests", "rules/day_plan.stet",
     ":back_too_late(-trip.spare_at_end())", ":back_too_late(1 - trip.spare_at_end())"),

    # A departure's result at each visit, and the totals
    ("the findings leave out a day with two ships", "prove", "rules/findings.stet",
     "for day in season { found", "for day in season.filter(it => it.visits.size <= 1) { found"),
    ("seats are shared only among three ships", "prove", "rules/findings.stet",
     "(verdict.trip)) > 1", "(verdict.trip)) > 2"),
    ("a ship that's alone is told that it shares", "test rules/agreement.tests",
     "rules/findings.stet", "plan.offers.count(it => it.is_same_tour(verdict.trip)) > 1",
     "plan.offers.size > 1"),
    ("the words for two remedies are swapped", "test rules/agreement.tests", "wording.stet",
     ':crowded_out => "Other departures in the way"\n    :hopeless =>',
     ':hopeless => "Other departures in the way"\n    :crowded_out =>'),
    ("shared seats are counted twice", "test rules/agreement.tests", "rules/totals.stet",
     "(offer.run, offer.start)))", "(offer.run, offer.visit.id)))"),
    ("two tours of one departure have their seats counted once", "test rules/findings.tests",
     "rules/totals.stet", "(offer.run, offer.start)))", "(offer.run, 0)))"),
    ("the seats are counted from the usual starts", "test rules/agreement.tests",
     "rules/totals.stet", "application.plan(day)",
     "application.plan(PortDay { ..day, date: day.date.plus_days(52 * 7) else day.date })"),

    # The smallest shift, and what taking it would do
    ("a rescue may take the visit from another departure", "prove", "rules/rescue.stet",
     "served.all(offer => moved.serves(offer.run.departure, @visit.id))",
     "served.size <= moved.offers.size"),
    ("a rescue has to keep the other ship's offers for this one", "prove", "rules/rescue.stet",
     "before.offers.filter(offer => offer.visit == @visit)", "before.offers"),
    ("the remedy has the opposite shift", "prove", "rules/rescue.stet",
     "return :shift(minutes)", "return :shift(-minutes)"),
    ("crowded out is called hopeless", "prove", "rules/rescue.stet",
     "return :crowded_out", "return :hopeless"),
    ("a shift is given for the season though it doesn't rescue", "prove", "rules/findings.stet",
     " and case.works_on_its_clock(minutes)", ""),
    ("a shift from an own start is given for the season", "test views/visit_dialog.tests",
     "rules/findings.stet", "if exception is none {", "if exception is not some(:not_running) {"),
    ("a printed shift has the cost of its opposite", "test times_shown.tests", "shifts.stet",
     "move_for_season(shift,", "move_for_season(shift.abs(),"),

    # Exceptions
    ("an exception holds for its day of every month", "prove", "rules/exceptions.stet",
     "exception.date == date)", "exception.date.day == date.day)"),
    ("a day is planned from the usual starts", "prove", "rules/application.stet",
     "\n  plan_day(@route, @runs_on(day.date), day)", "\n  plan_day(@route, @runs(), day)"),
    ("an own start keeps the usual start's clock", "prove", "rules/exceptions.stet",
     "some(Run { ..run, start: start.stated() })",
     "some(Run { ..run, start: run.start.plus(start.minutes - run.start.minutes) })"),
    ("a departure's exceptions outlast it", "prove", "rules/edits.stet",
     "  @exceptions.retain(exception => exception.departure != id)\n", ""),
    ("an own start begins at the usual start's digits", "test views/exception_fields.tests",
     "views/exception_fields.stet", "usual.start.on_island(offset)",
     "usual.start.on_island(offset * 0)"),
    ("any departure's offer passes for an own start's", "test views/departures_form.tests",
     "views/departures_form.stet", "it.run.departure == exception.departure and ", ""),

    # "Rescue dates"
    ("rescuing dates may lose an offer", "prove", "rules/rescue_dates.stet",
     "move.effect.lost == 0", "move.effect.lost < move.effect.gained"),
    ("rescuing dates alters an own start", "prove", "rules/rescue_dates.stet",
     "run.departure) is not none {", "run.departure) is some(:not_running) {"),
    ("rescuing dates may move an offer earlier by any amount", "prove", "rules/rescue_dates.stet",
     "minutes_until(start).abs()", "minutes_until(start)"),
    ("rescuing dates goes by start, and not by letter", "test rules/rescue_dates.tests",
     "rules/rescue_dates.stet", "sorted_by(it => it.departure)", "sorted_by(it => it.rank(0))"),
    ("rescuing dates takes the last ship first", "test rules/rescue_dates.tests",
     "rules/rescue_dates.stet", "that_day) {", "that_day).reversed() {"),

    # Editing the form
    ("a vehicle leaves its departures behind", "prove", "rules/edits.stet",
     "  @departures = staying\n", ""),
    ("a new departure takes an id that's in use", "prove", "rules/edits.stet",
     "unused_id(@departures.map(departure => departure.id))",
     "unused_id(@departures.map(departure => departure.vehicle))"),
    ("removing a stop takes another too", "prove", "rules/edits.stet", "stop => stop.id != id)",
     "stop => stop.id != id and stop.id < id + 8)"),
    ("a time field drops the minutes' last digit", "test views/departures_form.tests",
     "views/inputs.stet", "+ value.minute", "+ value.minute / 5 * 5"),
    ("every departure shows the first vehicle", "test views/departures_form.tests",
     "views/departures_form.stet", "value={draft.current.vehicle(run.vehicle).id}",
     "value={draft.current.vehicles[0].id}"),
    ("the turnaround's field shows the seats", "test views/vehicles_form.tests",
     "views/vehicles_form.stet", "number={vehicle.turnaround}", "number={vehicle.seats}"),
    ("the contact's field renames the tour", "test draft.tests", "views/tour_form.stet",
     "it.contact = copy value", "it.tour = copy value"),
    ("two departures at one time get no warning", "test views/departures_form.tests",
     "rules/overlap.stet", "other.rank(offset) < run.rank(offset)",
     "other.rank(offset).0 < run.rank(offset).0"),

    # The marks on drives
    ("an edit forgets the marks that were there", "prove", "rules/route.stet",
     "stop.drive_needs_check or @has_moved(stop.id, before)", "@has_moved(stop.id, before)"),
    ("only a first stop's drive of 0 is marked", "prove", "rules/route.stet",
     "to is not none or was.minutes", "was.from is none or was.minutes"),
    ("a mark on a stop's drive holds nothing back", "prove", "rules/route.stet",
     "@drive_back_needs_check or @stops.any(stop => stop.drive_needs_check)",
     "@drive_back_needs_check"),
    ("a refused number clears a mark", "test views/drive_marks.tests", "views/stops_form.stet",
     "@typed_over else drive", "drive"),
    ("a later entry brings back a mark", "test views/drive_marks.tests", "views/stops_form.stet",
     "on.finish={@typed_over = none}", ""),

    # Opening hours on the form
    ("hours that are set aside lose their shut days", "prove", "rules/route.stet",
     "{ none } else { last }", "{ none } else { Hours { ..last, closed_on: [] } }"),
    ("a stop that's always open is ticked as having hours", "test views/stops_form.tests",
     "views/stops_form.stet", "checked={stop.hours is not none}",
     "checked={stop.hours is not none or stop.id == 0}"),
    ("the open days are shown as shut", "test views/stops_form.tests", "views/stops_form.stet",
     "aria-pressed={hours.closed_on.has(day)}", "aria-pressed={not hours.closed_on.has(day)}"),
    ("the warning about hours forgets the stay", "test views/opening_hours.tests",
     "views/stops_form.stet", "hours.end() < hours.opens.plus(stop.stay)",
     "hours.end() < hours.opens"),

    # Saving, opening and undoing
    ("a file replaces work without asking", "test views/toolbar.tests", "views/toolbar.stet",
     "await replace_with(opened)", "draft.change(it => it = copy opened)"),
    ("the browser asks after Undo has returned to what's saved", "test draft.tests", "draft.stet",
     "@last_saved is some(saved) and saved != @current", "@last_saved is not none"),
    ("the key for Redo undoes", "test undoing.tests", "undoing.stet", "id: Direction.redo",
     "id: Direction.undo"),
    ("Ctrl+Z doesn't end the entry that's being typed", "test undoing.tests", "undoing.stet",
     "  field.blur()\n", ""),

    # "Still to do"
    ("one named stop is enough for the checklist", "test views/sheet.tests",
     "checklist.stet", "(stops.any(stop => stop.name.is_blank()),",
     "(not stops.is_empty() and stops.all(stop => stop.name.is_blank()),"),
    ("spaces pass for a tour's name", "test checklist.tests", "checklist.stet",
     "application.tour.is_blank()", "application.tour.is_empty()"),
    ("a missing vehicle leads to the departures", "test checklist.tests", "checklist.stet",
     '"Add a vehicle", :vehicles', '"Add a vehicle", :departures'),
    ("an idle departure leads to the vehicles", "test checklist.tests", "checklist.stet",
     "part: :departures })", "part: :vehicles })"),
    ("a name's controls count", "test checklist.tests", "checklist.stet",
     "is_blank or is_control or", "(is_blank and not is_control) or"),

    # Whose clock a time is on
    ("a row gives ship digits as island time", "test times_shown.tests",
     "views/findings_table.stet", "{verdict.trip.back.done}",
     "{verdict.trip.back.done.plus(finding.visit.offset)}"),
    ("the sheet gives island digits as ship time", "test times_shown.tests",
     "views/sheet_departure.stet", "trip.back.done.on_ship(visit.offset)",
     "trip.back.done.on_ship(max(0, visit.offset))"),
    ("the chart's ruler says ship time", "test times_shown.tests", "views/start_chart.stet",
     "{if @clock == :ship { 0 } else { none }}", "{0}"),
    ("a timetable's second ruler ignores the offset", "test times_shown.tests",
     "views/visit_dialog.stet", "ship_offset={visit.offset}", "ship_offset={0}"),
    ("a time field says ship time", "test times_shown.tests", "views/inputs.stet",
     '{label} " ({at.clock.name} time)"', '{label} " (ship time)"'),
    ("the CSV gives a ship's digits as island time", "test views/sheet.tests", "schedule.stet",
     "    trip.start.text(),", "    run.start.on_island(0).text(),"),

    # The table of visits
    ("the bar for getting ashore runs until the tour leaves", "test views/season_check.tests",
     "views/day_bar.stet", "to={trip.gathered()}", "to={trip.start}"),
    ("the bar for getting aboard runs until the deadline", "test views/season_check.tests",
     "views/day_bar.stet", "to={trip.back.done}", "to={visit.deadline()}"),
    ("a row swaps quay and shuttle", "test views/season_check.tests",
     "wording.stet", '{ "quay" } else { "shuttle" }', '{ "shuttle" } else { "quay" }'),
    ("a row says ahead for behind", "test views/season_check.tests", "wording.stet",
     "describe_offset(visit.offset)", "describe_offset(visit.offset.abs())"),
    ("a crowded-out visit is marked as rescuable", "test views/season_check.tests",
     "views/findings_table.stet", ":shift(_) => :rescuable\n    :crowded_out | :hopeless",
     ":shift(_) | :crowded_out => :rescuable\n    :hopeless"),
    ("the filter's choices are swapped", "test views/season_check.tests",
     "views/findings_table.stet",
     'value: "offered", label: "Offered" },\n        data_table.FilterOption { value: "rescuable"',
     'value: "rescuable", label: "Offered" },\n        data_table.FilterOption { value: "offered"'),
    ("a row has the next day's date", "test views/season_check.tests", "views/findings_table.stet",
     '"date" => "{wording.short_date(finding.date)}"',
     '"date" => "{wording.short_date(finding.date.plus_days(1) else finding.date)}"'),

    # The chart
    ("the marker is placed on the whole day's scale", "test views/start_chart.tests",
     "views/start_chart.stet", "place = scale.place(", "place = whole_day.place("),
    ("the chart's labels are placed on the whole day's scale", "test views/start_chart.tests",
     "views/scale.stet", "{scale.place(tick)}%", "{whole_day.place(tick)}%"),
    ("the chart's handle has the vehicle's letter", "test views/season_check.tests",
     "views/start_chart.stet", '"{letter(run.departure)} · "', '"{letter(run.vehicle)} · "'),
    ("the chart ignores another departure", "test views/start_chart.tests", "rules/moves.stet",
     "  others.remove_departure(departure)\n",
     "  for id in [departure, 1] { others.remove_departure(id) }\n  moved.remove_departure(1)\n"),
    ("the chart forgets the exceptions", "test views/start_chart.tests", "rules/moves.stet",
     "  others.remove_departure(departure)\n",
     "  for it in application.exceptions { moved.remove_exception(it.departure, it.date) }\n"
     "  others = copy moved\n"
     "  others.remove_departure(departure)\n"),
    ("dragging along the chart goes back to the island's clock", "test views/start_chart.tests",
     "views/start_chart.stet", "StatedTime { ..run.start, minutes }", "StatedTime { minutes }"),
    ("dragging along the chart redoes its bars", "test rules/moves.tests", "rules/moves.stet",
     "  basis.set_usual_start(departure, StatedTime { minutes: 0 })\n", ""),

    # A visit's timetable
    ("the ship's ruler is slid along by its offset", "test views/visit_dialog.tests",
     "views/scale.stet", "{scale.place(tick)}%", "{scale.place(tick.plus(ship_offset else 0))}%"),
    ("the time in hand is wrong for a clock that's behind", "test views/visit_dialog.tests",
     "views/visit_dialog.stet", "trip.visit.closes())",
     "trip.visit.closes().plus(max(0, -trip.visit.offset)))"),
    ("a timetable calls crowded out hopeless", "test views/visit_dialog.tests",
     "views/visit_dialog.stet", "match finding.remedy {",
     "match if finding.remedy == :crowded_out { :hopeless } else { finding.remedy } {"),
    ("a timetable calls a miss offered", "test views/visit_dialog.tests", "views/visit_dialog.stet",
     "isn't offered", "is offered"),
    ("a timetable gives the turnaround as the seats", "test views/visit_dialog.tests",
     "views/visit_dialog.stet", "All {trip.run.seats}", "All {trip.run.turnaround}"),
    ("a timetable says behind for ahead", "test views/visit_dialog.tests",
     "views/visit_dialog.stet", "describe_offset(visit.offset)", "describe_offset(-visit.offset)"),
    ("meeting the margin exactly is marked", "test views/visit_dialog.tests", "timetable.stet",
     "trip.spare_at_end() < 0", "trip.spare_at_end() <= 0"),
    ("gathering just in time is marked", "test views/visit_dialog.tests", "timetable.stet",
     "trip.spare_at_start() < 0", "trip.spare_at_start() <= 0"),
    ("a timetable has no bar", "test views/visit_dialog.tests", "views/visit_dialog.stet",
     "<DayBar finding={finding}/>", ""),
    ("a timetable shows only its first page", "test views/visit_dialog.tests",
     "views/visit_dialog.stet", "page_size: 1000", "page_size: 25"),

    # The port's list, and the page's heading
    ("deadlines sort by the ship's clock", "test views/port_list.tests",
     "views/port_list.stet", "visit.deadline().minutes", "visit.all_aboard.reading"),
    ("first off sorts by the ship's clock", "test views/port_list.tests", "views/port_list.stet",
     "opens: visit.opens().minutes", "opens: visit.first_off.reading"),
    ("all aboard sorts by the ship's clock", "test views/port_list.tests", "views/port_list.stet",
     "closes: visit.closes().minutes", "closes: visit.all_aboard.reading"),
    ("the port's list gives the walk as the margin", "test views/port_list.tests",
     "views/port_list.stet", "is {safety_margin}", "is {pier_walk}"),
    ("the port's list says ahead for behind", "test views/port_list.tests", "views/port_list.stet",
     "describe_offset(visit.offset)", "describe_offset(visit.offset.abs())"),
    ("a ship at the quay is said to have boats", "test views/port_list.tests", "wording.stet",
     '"Walk off at the quay"', '"Boats"'),
    ("the masthead promises another margin", "test views/port_list.tests", "views/masthead.stet",
     "aboard {safety_margin}", "aboard {safety_margin - 15}"),

    # The finished application
    ("the sheet marks the wrong ship as sharing", "test views/sheet.tests",
     "views/sheet_departure.stet", "if finding.is_shared {",
     "if finding.is_shared or visit.id == 16 {"),
    ("the sheet names the first vehicle throughout", "test views/sheet.tests",
     "views/sheet_departure.stet", "draft.current.vehicle(run.vehicle)",
     "draft.current.vehicles[0]"),
    ("the sheet promises another margin", "test views/sheet.tests", "views/sheet.stet",
     "least {safety_margin}", "least {safety_margin + 15}"),
    ("a hopeless visit loses its ship's name", "test views/sheet.tests",
     "views/sheet_departure.stet", "{visit.ship} if",
     "{if finding.remedy == :hopeless { port.name } else { visit.ship }} if"),
    ("the route isn't printed", "test views/sheet.tests", "views/sheet.css",
     ".hand-in { display: none }\n  .folder", ".hand-in, .itinerary { display: none }\n  .folder"),
    ("a finished application is marked as incomplete", "test views/sheet.tests",
     "views/sheet.stet", "if not is_complete {",
     "if not is_complete or application.tour.size > 0 {"),
    ("the sheet gives only the first day that a stop is shut", "test views/sheet.tests",
     "views/sheet.stet", "hours.closed_on.map(day", "hours.closed_on[..1].map(day"),
    ("the sheet leaves out the contact", "test views/sheet.tests", "views/sheet.stet",
     "[application.operator, application.contact]", "[application.operator]"),
    ("the sheet is for the wrong season", "test views/sheet.tests", "views/sheet.stet",
     "{port.year} season", "{port.year + 1} season"),

    # The CSV
    ("the CSV never says that seats are shared", "test views/sheet.tests",
     "schedule.stet", 'if finding.is_shared { "yes" } else { "no" }', '"no"'),
    ("the CSV forgets the boats", "test views/sheet.tests", "schedule.stet",
     "    trip.back.done.text(),", "    trip.end.plus(10).text(),"),
]


def stet(folder, command):
    words = command.split()
    words[1:] = [f"site/src/{name}" for name in words[1:]]
    return subprocess.run(["stet", *words], cwd=folder, capture_output=True, text=True)


def try_mistake(folder, command, name, right, wrong):
    path = Path(folder, "site/src", name)
    code = path.read_text()
    if code.count(right) != 1:
        return "OUT OF DATE"

    path.write_text(code.replace(right, wrong))
    try:
        # A mistake that doesn't compile would look as if it had been caught.
        if stet(folder, "check").returncode != 0:
            return "NOT COMPILED"
        return "MISSED" if stet(folder, command).returncode == 0 else "caught"
    finally:
        path.write_text(code)


def main():
    chosen = [it for it in MISTAKES if any(word in it[0] for word in sys.argv[1:] or [""])]
    with tempfile.TemporaryDirectory() as folder:
        subprocess.run(["git", "clone", "--quiet", ".", folder], check=True)
        for command in sorted({mistake[1] for mistake in chosen}):
            if stet(folder, command).returncode != 0:
                sys.exit(f"`stet {command}` fails with no mistake planted")

        caught = 0
        for title, command, *change in chosen:
            verdict = try_mistake(folder, command, *change)
            print(f"{verdict:12} {title} ({command})", flush=True)
            caught += verdict == "caught"

    print(f"{caught} of {len(chosen)} were caught")
    sys.exit(0 if chosen and caught == len(chosen) else 1)


main()
