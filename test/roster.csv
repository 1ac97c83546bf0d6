id,given_name,family_name,manager,start,end
E1,Cy,Young,,2015-04-01,
E2,Ada,King,E1,2019-09-02,2024-12-31
E3,Ada,King,E2,2025-01-06,
