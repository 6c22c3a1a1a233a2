# The drive of ball mill 2, as it was before the rebuild.
set min_speed = 900
set max_speed = 1500, rounds to 10
set rated_speed = 1490
set current_limit = 450
set motor_current = 330, rounds to 0.5, needs stop
set accel_time = 45
set control_mode = 1, needs stop

limit 0 <= min_speed <= max_speed <= 1.2 * rated_speed
limit current_limit <= 1.5 * motor_current

writing control_mode resets accel_time to 10
