// The command line. Each command is a short run of its own, and any number may share one box.
import cli
import error
import io
import system
import time { Date }
import zone
import ./batch
import ./box
import ./crowds { CrowdSize }
import ./labels { Language, Name, NewName, Origin }
import ./preview
import ./release
import ./turn
import ./waiting

// Whatever command writes a batch, it's made of crowds of the size that the box's settings give.
claim before batch.write(_, members, _) {
  any box.read_settings(_) returned settings {
    crowds.nobody_stands_out(members, settings.crowd_size)
  }
}

// And whatever those settings are, no crowd is smaller than one of its members was promised.
claim before batch.write(_, members, _) { crowds.keeps_promises(members) }

// And it has no quarter or year that the command line didn't close.
claim before batch.write(_, members, _) {
  any closed_through(_) returned through { crowds.only_widens_closed(members, through) }
}

// And if it has folders, they tell staff nothing that the headings and the settings don't.
claim before batch.write(_, members, layout) {
  layout.folders.is_empty()
    or (last box.read_settings returned settings and layout.is_for(members, settings.districts))
}

// No other code changes a file, so the claims on these four cover every change.
claim never uses files except [files.read, box.set_up, drop, release.run, preview.run]

// Collects comments from kiosks, and releases them only in crowds.
type Command =
  | setup(box: cli.File, Setup)      // make a box for comments, or add offices to one
  | drop(box: cli.File, Drop)        // add the comment that's on standard input
  | release(box: cli.File, Release)  // give staff every comment that has a crowd

data Setup {
  crowd: CrowdSize,  // the fewest comments that may share their labels
  offices: Offices,  // an office and its district
}

type Offices = List<(NewName, NewName)> where not it.is_empty(), "is needed"

data Drop {
  office: Name,    // the kiosk's office
  language: Text,  // the comment's language, such as en or pt-BR
  date: Date?,     // the day that it was written, if that isn't today
}

data Release {
  wait: Duration = 1m,  // how long to wait for another release to end
  widen: Bool,          // also form crowds by quarters and years that are over
  through: Date?,       // the day that they have to end by, if that isn't yesterday
  by_district: Bool,    // sort the batch into a folder for each district
  dry_run: Bool,        // only list the crowds that would leave, which isn't for staff to see
} where widen or through is none, "--through needs --widen"

Command is cli.Cli
Release is cli.Cli { through as "--through YYYY-MM-DD" }
Setup is cli.Cli { crowd as "--crowd N", offices as "--office OFFICE=DISTRICT" }

Drop is cli.Cli {
  office as "--office OFFICE", language as "--language CODE", date as "--date YYYY-MM-DD"
}

fn local_today() -> Date { zone.local(system.time_zone()).to_local(Clock.now()).date }

fn set_up(folder: Path, options: Setup) -> u8 {
  districts: Map<Name, Name> = Map.of(options.offices, ((office, district)) => (office, district))
  for (office, district) in options.offices {
    if districts[office] != district {
      return cli.report(cli.invalid("crowds", "the office {office} is in two districts"))
    }
  }

  box.set_up(folder, box.Settings { crowd_size: options.crowd, districts })
  0
}

fn drop(folder: Path, options: Drop) -> u8 {
  // A drop changes nothing that staff can see: all that it writes is a new file in the waiting
  // folder. And it doesn't report success without that file.
  claim never uses files except [files.read, io.save_new]
  claim never uses io.save_new except [waiting.add]
  claim io.save_new.calls.size <= 1
  claim before io.save_new(path, _, _) {
    any waiting.new_id returned id { path == waiting.file_of(folder, id) }
  }

  claim if succeeds and result == 0 { io.save_new returned _ }

  // Nothing is left to wait where another account could look.
  claim before io.save_new(_, _, _) { box.check_private(folder) returned _ }

  // Nothing is saved if its writer may have erased some of it, by backspace, delete, Ctrl-U or
  // Ctrl-W.
  claim before io.save_new(_, _, _) {
    any io.read_stdin returned typed {
      every key in typed { key != 0x08 and key != 0x7f and key != 0x15 and key != 0x17 }
    }
  }

  // What was typed is filed under the kiosk's office and that office's district, and is promised
  // the box's crowd size.
  claim before waiting.add(_, origin, typed, promised) {
    io.read_stdin returned typed
      and origin.office == options.office
      and origin.language == options.language.lower_ascii()
      and (options.date is none or options.date == origin.day)
      and any box.read_settings(from) returned settings {
        from == folder
          and settings.districts.get(options.office) == origin.district
          and promised == settings.crowd_size
      }
  }

  // With no --date, its day is the one that the clock shows in the kiosk's time zone.
  claim before waiting.add(_, origin, _, _) {
    options.date is not none or any zone.local(rules) returned here {
      system.time_zone returned rules
        and any Clock.now returned now { origin.day == here.to_local(now).date }
    }
  }

  language = Language.of(options.language.lower_ascii()) else return cli.report(
    cli.invalid("crowds", "--language has to be letters, digits and hyphens")
  )

  settings = box.read_settings(folder)
  office = options.office
  district = settings.districts.get(office) else fail error.other("this box has no office {office}")
  typed = io.read_stdin()
  day = options.date else local_today()
  waiting.add(folder, Origin { office, district, language, day }, typed, settings.crowd_size)
  0
}

// The last day that a closed quarter or year may have, or none if labels aren't to be widened.
fn closed_through(options: Release) -> Date? {
  claim if succeeds { (result is not none) == options.widen }
  claim if succeeds { options.through is none or result == options.through }

  // That day is over in the releaser's time zone, and it's yesterday unless another was given.
  claim if succeeds and result is some(through) {
    any zone.local(rules) returned here {
      system.time_zone returned rules
        and any Clock.now returned now {
          through < here.to_local(now).date
            and (options.through is not none or here.to_local(now).date.plus_days(-1) == through)
        }
    }
  }

  if not options.widen { return none }
  today = local_today()
  through = options.through else today.plus_days(-1) else panic("the clock is before the year 1")
  if through >= today {
    fail cli.invalid("crowds", "--through has to be before today, {today}")
  }

  through
}

fn release_crowds(folder: Path, options: Release) -> u8 {
  // A dry run never releases, and is given just what the release would be.
  claim if options.dry_run { release.run never called }
  claim never uses files except [files.read, release.run, preview.run]
  claim before release.run(from, _, through, by_district) {
    from == folder
      and closed_through(options) returned through
      and by_district == options.by_district
  }

  claim before preview.run(from, _, through, by_district) {
    from == folder
      and closed_through(options) returned through
      and by_district == options.by_district
  }

  through = closed_through(options) catch cli.Error(e) { return cli.report(e) }
  if options.dry_run {
    found = preview.run(folder, options.wait, through, options.by_district)
    for line in found.listing.lines() { Console.print(line) }
    return report_skipped(found.problems)
  }

  outcome = release.run(folder, options.wait, through, options.by_district)
  for delivery in outcome.deliveries {
    Console.print("released {delivery.size} comments in {delivery.batch_name}")
  }

  Console.print("{outcome.still_waiting.with_noun("comment", "comments")} waiting")
  report_skipped(outcome.problems)
}

fn report_skipped(problems: [Text]) -> u8 {
  for problem in problems { Log.line("crowds: skipped: {system.unquoted_line(problem)}") }
  if problems.is_empty() { 0 } else { 1 }
}

fn run(command: Command) -> u8 {
  match command {
    :setup(folder, options) => set_up(folder.path(), options)
    :drop(folder, options) => drop(folder.path(), options)
    :release(folder, options) => release_crowds(folder.path(), options) catch turn.Busy {} {
      io.report(3, "crowds: another release is still running")
    }
  }
}

fn main() -> u8 {
  system.private_file_modes()
  command = cli.read<Command>("crowds") catch e { return cli.report(e) }
  run(command) catch e { io.report(1, "crowds: {e}") }
}
