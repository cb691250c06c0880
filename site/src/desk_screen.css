.wraps { white-space: normal; overflow-wrap: anywhere }
.wraps small { display: block }
