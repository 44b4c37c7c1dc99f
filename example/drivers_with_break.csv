name,latitude,longitude,mon,tue,wed,thu,fri,break
Ann,51.4545,-2.5879,08:00-13:00,08:00-13:00,off,08:00-13:00,08:00-12:00,30
Bilal,51.3811,-2.3590,off,09:00-14:00,09:00-14:00,off,09:00-14:00,
