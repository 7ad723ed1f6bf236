.time-cell small { display: block }
