# rollboot

Reboots a fleet in waves, while every service keeps enough members running.
