service_id,date,exception_type
weekday,20270101,2
sunday,20270101,1
weekday,20270106,2
sunday,20270106,1
weekday,20270326,2
sunday,20270326,1
weekday,20270329,2
sunday,20270329,1
weekday,20270506,2
sunday,20270506,1
weekday,20270625,2
sunday,20270625,1
weekday,20271206,2
sunday,20271206,1
weekday,20271224,2
sunday,20271224,1
saturday,20270501,2
sunday,20270501,1
saturday,20270626,2
sunday,20270626,1
saturday,20271106,2
sunday,20271106,1
saturday,20271225,2
sunday,20271225,1
night,20270105,1
night,20270326,2
night,20271224,2
night,20271225,2
school,20270301,2
school,20270302,2
school,20270303,2
school,20270304,2
school,20270305,2
school,20270326,2
school,20270329,2
school,20270506,2
