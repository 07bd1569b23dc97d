Dry Harbor
requires: maps/ashen-coast.svg events/salt-war

Forty leagues from any water, its lighthouse is still lit every night.
