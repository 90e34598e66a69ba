# Who Delayed the Trains

An HTTP service that traces commuter train delays back to the incidents that caused them.
