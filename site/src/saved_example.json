{"name":"Harbor Line, morning inbound","capacity":120,"stops":["Heron Park","Millbrook","Orchard Row","Foundry","University","Market Hall","Central","Old Quay","Ferry Pier","Lighthouse"],"trips":[{"name":"06:50","entries":[{"boardings":12},{"boardings":10,"exits":1},{"boardings":13,"exits":2},{"boardings":9,"exits":3},{"boardings":7,"exits":4},{"boardings":8,"exits":9},{"boardings":8,"exits":21},{"boardings":3,"exits":11},{"boardings":2,"exits":13},{"exits":11}],"is_set_aside":false},{"name":"07:10","entries":[{"boardings":17},{"boardings":17,"exits":0},{"boardings":21,"exits":0},{"boardings":12,"exits":4},{"boardings":14,"exits":18},{"boardings":11,"exits":7},{"boardings":12,"exits":22},{"boardings":5,"exits":17},{"boardings":3,"exits":26},{"exits":18}],"is_set_aside":false},{"name":"07:30","entries":[{"boardings":26},{"boardings":21,"exits":0},{"boardings":27,"exits":3},{"boardings":23,"exits":4},{"boardings":20,"exits":13,"head_count":99},{"boardings":17,"exits":14},{"boardings":21,"exits":38},{"boardings":6,"exits":27},{"boardings":4,"exits":42},{"exits":23}],"is_set_aside":false},{"name":"07:50","entries":[{"boardings":35},{"boardings":33,"exits":1},{"boardings":36,"exits":1},{"boardings":30,"exits":6,"head_count":126},{"boardings":23,"exits":22},{"boardings":24,"exits":15},{"boardings":24,"exits":53},{"boardings":8,"exits":40},{"boardings":6,"exits":41},{"exits":35}],"is_set_aside":false},{"name":"08:10","entries":[{"boardings":26},{"boardings":24,"exits":0},{"boardings":32,"exits":0},{"boardings":23,"exits":7},{"boardings":18,"exits":14},{"boardings":20,"exits":17},{"boardings":18,"exits":45},{"exits":37},{"boardings":5,"exits":32},{"exits":21}],"is_set_aside":false},{"name":"08:30","entries":[{"boardings":21},{"boardings":16,"exits":1},{"boardings":19,"exits":0},{"boardings":15,"exits":5},{"boardings":13,"exits":6},{"boardings":14,"exits":16},{"boardings":15,"exits":34},{"boardings":5,"exits":22},{"boardings":3,"exits":23},{"exits":14}],"is_set_aside":false}]}
