# Ball mill 2, after its rebuild with a larger motor.
set min_speed = 1550
set max_speed = 1784, rounds to 10
set current_limit = 600
set motor_current = 412.5, needs stop
set accel_time = 45
set control_mode = 2, needs stop

watch rated_speed

limit 0 <= min_speed <= max_speed <= 1.2 * rated_speed
limit current_limit <= 1.5 * motor_current
