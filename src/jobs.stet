// The child processes that do the work.
import children
import exec
import system
import ./queue { Item }

// How long an aborted job has between SIGTERM and SIGKILL.
const abort_grace = 3s

// What the user asked to run. An item's path goes after the arguments.
pub data Recipe { program: Text, arguments: List<Text> }

pub data Job { item: Item }

// `unstarted` is no fault of the item's, and would probably happen to the next one too.
pub type Outcome = succeeded | failed(LogLine) | unstarted(LogLine)

pub type Jobs { recipe: Recipe, processes: children.Children<Job> }

pub fn Recipe.check_exists(self) { exec.check_exists(exec.any_program(@program, @arguments)) }

pub fn Jobs.new(recipe: Recipe) -> Jobs {
  Jobs { recipe, processes: children.Children<Job>.new(max_queued_bytes: 0) }
}

pub fn Jobs.launch(edit self, item: Item) {
  path = system.any_path(item.name)
  command = exec.any_program(@recipe.program, @recipe.arguments + [exec.path_argument(path)])

  // In a group of its own, a job doesn't get the terminal's Ctrl-C.
  options = exec.Start { output: :inherit, error: :inherit, group: :new_group }
  stop = exec.StopOptions { grace: abort_grace }
  if not @processes.add(Job { item }, exec.start(command, options), stop: stop) {
    panic("an item was launched twice")
  }
}

// Waits until a job has ended. It's safe to cancel.
pub fn Jobs.wait(edit self) { @processes.wait() }

pub fn Jobs.next_ended(edit self) -> (Job, Outcome)? {
  :exited(job, result) = try @processes.next() else panic("jobs have no pipes")
  (job, outcome_of(result.status))
}

// Ends every job, finished or not.
pub fn Jobs.abort(edit self) { @processes.stop_all() }

fn outcome_of(status: exec.ExitStatus) -> Outcome {
  match status {
    :exited(0) => :succeeded
    :exited(code) => :failed("exited with {code}")
    :killed(signal) => :failed("was killed by signal {signal}")
    :needs_terminal => :failed("needed the terminal")
    :failed(:too_large) => :failed("has too long a path")
    :not_runnable => :unstarted("it isn't a program")
    :failed(cause) => :unstarted("{cause}")
    :timed_out | :too_large | :canceled => panic("jobs have no limits, and aren't stopped singly")
  }
}
