// preplot SURVEY FOLDER
import cli
import io
import system
import ./account
import ./coverage { Coverage }
import ./output
import ./plan { Plan }
import ./survey_file
import ./survey_size

// Nothing is written but the one folder that's saved whole.
claim never uses files except [files.read, output.save]

// A survey is neither planned nor saved until its size has passed the check.
claim before Plan.new(survey) { survey_size.check(survey) returned _ }
claim before output.save(plan, _, _, _) { survey_size.check(plan.survey) returned _ }

// Plans the sail lines of a seismic survey.
data Options {
  survey: cli.File,  // the JSON file that describes the survey
  folder: cli.File,  // the folder to write the plan to
  replace: Bool,     // replace the plan that's in the folder
}

Options is cli.Cli { survey as "SURVEY", folder as "FOLDER" }

table Trouble | exit_code: u8 {
  no_lines    | 1
  bad_input   | 2
  not_saved   | 3
}

fn report(trouble: Trouble, message: Str) -> u8 {
  io.report(trouble.exit_code, "preplot: {system.unquoted_line(message)}")
}

fn main() -> u8 {
  options = cli.read<Options>("preplot") catch e { return cli.report(e) }
  source = io.read(options.survey.path()) catch e { return report(:bad_input, "{e}") }
  survey = survey_file.parse(source) catch e { return report(:bad_input, e.message) }
  survey_size.check(survey) catch e { return report(:bad_input, e.message()) }

  plan = Plan(survey)
  coverage = Coverage(plan)
  output.save(plan, coverage, options.folder.path(), options.replace) catch e {
    return report(:not_saved, "can't save to {options.folder.path()}: {e}")
  }

  if plan.lines.is_empty() { return report(:no_lines, "no usable line fits this survey") }

  Console.print(account.summary(plan, coverage))
  0
}
