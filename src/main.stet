// The command line. Each command is a short run of its own, and any number may share one box.
import cli
import io
import system
import ./box
import ./crowds { CrowdSize }
import ./labels { Name }

// Collects comments from kiosks, and releases them only in crowds.
type Command =
  | setup(box: cli.File, Setup)  // make a box for comments, or add offices to one

data Setup {
  crowd: CrowdSize,  // the fewest comments that may share their labels
  offices: Offices,  // an office and its district (repeat it for each office)
}

type Offices = List<(Name, Name)> where not it.is_empty(), "is needed"

Command is cli.Cli
Setup is cli.Cli { crowd as "--crowd N", offices as "--office OFFICE=DISTRICT" }

fn set_up(folder: Path, options: Setup) -> u8 {
  districts = Map.of_pairs(options.offices)
  for (office, district) in options.offices {
    if districts[office] != district {
      return cli.report(cli.invalid("crowds", "the office {office} is in two districts"))
    }
  }

  box.set_up(folder, box.Settings { crowd_size: options.crowd, districts })
  0
}

fn run(command: Command) -> u8 {
  match command {
    :setup(folder, options) => set_up(folder.path(), options)
  }
}

fn main() -> u8 {
  system.private_file_modes()
  command = cli.read<Command>("crowds") catch e { return cli.report(e) }
  run(command) catch e { io.report(1, "crowds: {e}") }
}
