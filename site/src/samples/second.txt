Kestrel Brake Controller: Runtime Specification

1 Scope

This document describes the runtime for the Kestrel tram brake controller. The word “shall” marks a binding requirement.

2 Scheduling

2.1 When a task misses its deadline, the scheduler shall suspend the task, record the task name, the deadline and the overrun in the fault log, and notify the health monitor immediately.

2.2 The scheduler shall support 64 priority levels and shall switch context within 5 µs.

2.3 An interrupt handler shall not:
  (a) use floating-point registers;
  (b) allocate memory;
  (c) wait on a mutex.

3 Fault handling

3.1 If the watchdog is not serviced for 50 ms, the runtime shall:
  - apply the holding brake;
  - save the fault log to flash; and
  - restart as soon as possible,
unless the controller is in workshop mode.

3.2 After a memory fault, the runtime shall log the address and restart the partition or switch to the standby channel.

3.3 The runtime shall not release the brake and enable the traction motor in the same cycle.

4 Diagnostics

4.1 The runtime shall report the processor load every 100 ms. It is read by the depot’s maintenance tool.

4.2 The runtime shall record the start time and the duration of each brake application.

4.3 The diagnostic port shall use one of the following:
  - CAN FD
  - 100BASE-T1 Ethernet

5 Security

5.1 The boot loader shall verify and log each firmware update.
