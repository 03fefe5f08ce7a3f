import ./stamp

expect time_for_attempts < max_silence and stamp.lifetime < max_silence
