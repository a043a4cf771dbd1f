agency_name,agency_url,agency_timezone
Koivulahden liikenne,https://koivulahti.example,Europe/Helsinki
