stet 55 sha384:26ddffcae810c9e652173bd82c143449b901fbec22662ef3d37be99e9c436ea6b13803723d2f2c6d0cbd96cded67af8a

// All that this program may access. If its code needs more, stet check says what to add.
limits src/main.stet
  // The links in /proc/PID/fd lead anywhere, and their metadata says which file is open.
  may read anything
  only src/proc_files may use system.any_path
  only src/contents may use src/kernel.Kernel.read_regular_file

// It needs netlink and /proc, and the sandbox only grants folders, TCP and UDP.
foreign src/kernel trusted
