// Compares the command with the models in src/jobs.tests and src/drafts.tests, on drawn input.
import random
import server/scenarios { CommandResult, run_command, write_file }
import ../drafts
import ../helpers { printed_size }
import ../jobs { Job }
import ./harness { refusal, usual, with_tool }

// Runs a job, with its speech in a file or on standard input.
fn run_job(job: Job, edit rng: random.Rng) -> CommandResult {
  write_file("drawn", job.widths_file(edit rng))
  speech = job.speech_file(edit rng)
  options = job.options(edit rng)
  if rng.below(2) == 0 { return run_command("-w drawn {options}", input: speech) }

  write_file("speech", speech)
  run_command("speech -w drawn {options}")
}

test "a drawn job prints exactly what the model does" (seed: u64) with scenarios {
  var rng = random.new(seed)
  with_tool(
    () => for _ in 0..3 {
      job = jobs.draw(edit rng)
      result = run_job(job, edit rng)
      expect result.exit_code == 0 and result.stderr == ""
      expect job.output(printed_size(result.stdout).height) == result.stdout
    }
  )
}

test "with a step, a drawn job prints exactly what the model does" (seed: u64) with scenarios {
  var rng = random.new(seed)
  with_tool(() => {
    var job = jobs.draw(edit rng)
    height = printed_size(run_job(job, edit rng).stdout).height
    job.add_step(height, edit rng)
    result = run_job(job, edit rng)
    expect result.exit_code == 0 and result.stderr == ""
    expect job.output(height) == result.stdout
  })
}

test "a drawn job is refused with just the widths that it lacks" (seed: u64) with scenarios {
  var rng = random.new(seed)
  with_tool(
    () => for _ in 0..3 {
      var job = jobs.draw(edit rng)
      job.lose_widths(edit rng)
      result = run_job(job, edit rng)
      if job.missing().is_empty() {
        expect job.output(printed_size(result.stdout).height) == result.stdout
      } else {
        expect result == refusal(1, ["no width was given for {job.missing().join(", ")}"])
      }
    }
  )
}

// The N of each message's "line N of the script".
fn reported_lines(stderr: Str) -> List<Int?> {
  stderr.lines()
    .map(message => message.trim_prefix("balloon: line ").cut_text(" of the script: ").0.to_int())
}

// Runs a drawn script, and each of its speeches alone, with these options among others.
fn check_drawn_script(given: Str, edit rng: random.Rng) {
  options = given + ["", " --show-widths"][rng.below(2)]
  ratio = ["", " -r 5:4"][rng.below(2)]
  with_tool(() => {
    draft = drafts.draw(edit rng, (said, listed) => {
      run_command("{options}{if listed == "" { ratio } else { listed }}", input: said).stdout
    })

    result = run_command("--script {options}{ratio}", input: draft.text(edit rng))
    bad_lines = if draft.mistakes.is_empty() { draft.misfits } else { draft.mistakes }
    if bad_lines.is_empty() {
      expect result == CommandResult { stdout: draft.blocks.join("\n") }
    } else {
      expect result.exit_code == 1 and result.stdout == ""
      expect reported_lines(result.stderr) == bad_lines.map(line => some(line))
    }
  })
}

test "a drawn script prints what its speeches do alone, or names its bad lines" (seed: u64)
    with scenarios {
  var rng = random.new(seed)
  check_drawn_script(usual, edit rng)
}

test "with a step, a drawn script still prints what its speeches do alone" (seed: u64)
    with scenarios {
  var rng = random.new(seed)
  step = ["0.007", "0.5", "1", "2.25", "10", "40"][rng.below(6)]
  check_drawn_script("{usual} --step {step}", edit rng)
}
