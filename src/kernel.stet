// The few questions for the kernel that std can't ask. kernel.c answers them.
import ./facts { Pid }

pub port Kernel {
  // Whether any process has this number, even one that /proc hides. It sends no signal.
  has_process(pid: Pid) readonly -> Bool
}
