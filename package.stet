stet 55 sha384:26ddffcae810c9e652173bd82c143449b901fbec22662ef3d37be99e9c436ea6b13803723d2f2c6d0cbd96cded67af8a

// The probes are whatever commands the operator's configuration names.
limits src/main.stet
  may read /usr/share/zoneinfo, args
  may edit $--data
  may listen on $--socket, /run/outages/socket
  may connect to $--socket, /run/outages/socket
  may run anything
  only src/probes may use programs, exec.any_program
  only src/staff_socket may use network
