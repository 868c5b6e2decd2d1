Hillside School is closing at noon today because the heating has failed.
