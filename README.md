# Panel schedules

An HTTP service where electricians draft panel schedules for a master electrician to approve.
